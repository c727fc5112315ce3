// What a director fills in to start a relay.
import ./pieces { Leap, Ranges }

pub data Setup { title: Text, melody: Text, chords: Text, ranges: Ranges, widest_leap: Leap }
