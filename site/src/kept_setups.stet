// The setups that a director has copied from relays and changed, but not yet started or canceled.
import drafts
import json { Json }
import storage
import ../../share/setups { Setup }
import ./addresses { repeat_address, repeated_relay }

// What each one's form began with, by its relay's id. A form only puts its draft back unasked if it
// begins as it did before, and by then the relay may have been deleted.
data Originals { by_relay: Map<Text, Setup> = Map() }

Originals is Json

fn Originals.forget_all_but(edit self, wanted: Set<Text>) {
  @by_relay.retain((id, _) => wanted.has(id))
}

// This is in the same area as the drafts, so that it lasts as long as they do.
live originals = storage.slot("original setups", Originals {}, area: :unsent)

// The relays that they were copied from. Each tab has a draft of its own, so one may have several.
pub live relay_ids = Set.of(drafts.all.filter_map(draft => repeated_relay(draft.path)))

pub fn original_of(relay_id: Str) -> Setup? {
  if @relay_ids.has(relay_id) { @originals.value.by_relay.get(relay_id) } else { none }
}

// Draw this beside a copy's form. It saves the original as soon as the copy has a draft.
pub view OriginalKeeper(relay_id: Text, original: Setup) {
  task save_original {
    run while @relay_ids.has(relay_id)

    (id, setup, with_drafts) = (relay_id, original, copy @relay_ids)
    @originals.change(it => {
      it.forget_all_but(with_drafts)
      it.by_relay[id] = setup
    })
  }
}

pub view KeptSetups() {
  for id in @relay_ids {
    <div class="alert kept-setup">
      <p>
        <a href={repeat_address(id)}>
          "Continue your setup from "
          if original_of(id) is some(setup) { "“{setup.title}”" } else { "an earlier relay" }
        </a>
      </p>
    </div>
  }
}
