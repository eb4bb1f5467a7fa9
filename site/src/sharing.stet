// Copying an own hillside's link, and opening one.
import browser
import router
import widgets/dialog
import widgets/toasts
import ./editor
import ./hillside { Own }
import ./link
import ./session
import ./shelf

// A link that the browser wouldn't copy.
pub var uncopied: Text? = none
pub var has_refused = false

pub action copy_link(own: Own) {
  skip if running

  address = "{window.origin}/#{link.prefix}{link.spell(own).utf8_lossy()}"
  if await Clipboard.write(address) {
    toasts.show("The link is copied.", kind: :success)
  } else {
    @uncopied = address
  }
}

pub fn dismiss() {
  @uncopied = none
  @has_refused = false
}

// A link that's pasted into an open tab changes the fragment, and doesn't load the page again.
task open_link {
  restart on router.fragment()

  fragment = router.fragment()
  if not link.is_meant(fragment) { return }
  dismiss()
  if fragment.strip_prefix(link.prefix) is some(text) and link.read(text) is some(own) {
    if await may_leave(own) {
      if editor.is_open { editor.close() }
      shelf.list(own)
      session.start_as_favored_side(own)
    }
  } else {
    @has_refused = true
  }

  // Otherwise a reload would open it again.
  router.replace("/")
}

// However much a link would end, it asks one question.
fn may_leave(own: Own) -> Bool {
  has_game = session.has_game_to_lose()
  if not has_game and not editor.is_open { return true }

  // A new address declines any question that's showing, and would take this one with it.
  await sleep(1ms)
  opens = "This link opens “{own.name}”."
  if not editor.is_open { return await session.confirm_leaving(detail: opens) }
  (title, at_stake) = if has_game {
    ("Leave this game and the editor?", "The game and your work in the editor")
  } else {
    ("Leave the editor?", "Your work in the editor")
  }

  await dialog.confirm(
    title,
    detail: "{opens} {at_stake} would be lost.",
    accept: "Leave",
    decline: "Keep editing",
  )
}
