// What a director can do with a relay.
import calls
import icons { Icon }
import router
import widgets/dialog
import widgets/menus
import ../../src/directing { Progress }
import ../../src/relays { RelayView }
import ./addresses { repeat_address }

pub view RelayMenu(relay: RelayView) {
  live entry_count = relay.score.entries.size
  live decision = calls.deciding_on(Progress { id: relay.id, entry_count: @entry_count })

  fn delete() {
    detail =
      "It has {@entry_count.with_noun("accepted entry", "accepted entries")}. This can't be undone."
    if await dialog.confirm(
      "Delete “{relay.title}”?",
      detail: detail,
      accept: "Delete",
      is_destructive: true,
    ) {
      await Server.directing.delete(@decision.seen)
      router.replace("/")
    }
  }

  <menus.Menu class="ghost icon" aria-label="More">
    view label() { <Icon name={icons.ellipsis}/> }
    <menus.MenuLink href={repeat_address(relay.id)}>"Start a new relay from this"</menus.MenuLink>
    <menus.MenuItem on.click={await delete()}>"Delete this relay"</menus.MenuItem>
  </menus.Menu>
}
