// The setups that a director has copied from relays and changed, but not yet started or canceled.
import drafts
import json { Json }
import storage
import ../../share/setups { Setup }

// What each one's form began with, by its relay's id. A form only puts its draft back unasked if it
// begins as it did before, and by then the relay may have been deleted.
data Originals { by_relay: Map<Text, Setup> = Map() }

Originals is Json

// This is in the same area as the drafts, so that it lasts as long as they do.
live originals = storage.slot("original setups", Originals {}, area: :unsent)

// The relays that they were copied from. Each tab has a draft of its own, so one may have several.
pub live relay_ids = Set.of(drafts.all.filter_map(draft => relay_id_in(draft.path)))

fn relay_id_in(path: Str) -> Text? {
  Text(try (try path.strip_prefix("/relays/")).strip_suffix("/again"))
}

pub fn original(relay_id: Str) -> Setup? {
  if @relay_ids.has(relay_id) { @originals.value.by_relay.get(relay_id) } else { none }
}

// This also forgets those whose drafts have gone.
pub fn keep_original(relay_id: Str, setup: Setup) {
  wanted = copy @relay_ids
  @originals.change(it => {
    it.by_relay.retain((id, _) => wanted.has(id))
    it.by_relay[relay_id] = setup
  })
}

pub view KeptSetups() {
  for id in @relay_ids {
    <div class="alert kept-setup">
      <p>
        <a href="/relays/{id}/again">
          "Continue your setup from "
          if original(id) is some(setup) { "“{setup.title}”" } else { "an earlier relay" }
        </a>
      </p>
    </div>
  }
}
