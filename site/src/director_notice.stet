// Tells a director about what's holding the choir up.
import ../../share/scores { writers }
import ../../share/wording { listed }
import ../../src/choir

pub view DirectorNotice() {
  live newcomers = Server.choir.newcomers()
  live singers = Server.choir.singers()

  (some(unseated), some(seated)) = (@newcomers, @singers) else return
  waiting = unseated.count(newcomer => not newcomer.is_director)
  empty = writers.filter(voice => seated.all(singer => singer.section != voice))

  if waiting > 0 or not empty.is_empty() {
    <div class="alert warning">
      <p>
        if waiting > 0 {
          "{waiting.with_noun("singer is", "singers are")} waiting for a section. "
        }
        if not empty.is_empty() {
          "The {listed(empty.map(voice => Text(voice.singers)))} have nobody to take their turns. "
        }
        <a href="/choir">"Arrange the choir"</a>
      </p>
    </div>
  }
}
