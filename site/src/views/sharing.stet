// Copy link, and what it tells the student.
import browser
import widgets/toasts
import ../rules/link { query_of }
import ../state/game
import ../state/workshop

pub fn copy_link() {
  is_in_workshop = game.here == :workshop
  address = if is_in_workshop { draft_link() } else { browser.window.location.href }
  if await Clipboard.write(address) {
    toasts.show("Copied. Anyone who opens the link gets this same tower.", kind: :success)
  } else {
    toasts.show(apology(is_in_workshop), kind: :warning)
  }
}

// The workshop's own address has no design in it, so there the link is its made tower's.
fn draft_link() -> Text {
  address = browser.window.location
  "{address.origin}{address.pathname}?{query_of(workshop.plan)}"
}

table apology(is_in_workshop: Bool) -> Str {
  false => "This browser wouldn't copy it. The page's address is the link."
  true  => "This browser wouldn't copy it. Press Play it, and the page's address is the link."
}
