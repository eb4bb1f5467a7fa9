// Copying an own hillside's link, and opening one.
import browser
import router
import widgets/toasts
import ./editor
import ./hillside { Own }
import ./leaving
import ./link
import ./session
import ./shelf

// A link that the browser wouldn't copy.
pub var uncopied: Text? = none
pub var has_refused = false

pub action copy_link(own: Own) {
  skip if running

  address = "{window.origin}/#{link.prefix}{link.spell(own).utf8_lossy()}"
  if await Clipboard.write(address) {
    toasts.show("The link is copied.", kind: :success)
  } else {
    @uncopied = address
  }
}

pub fn dismiss() {
  @uncopied = none
  @has_refused = false
}

// A link that's pasted into an open tab changes the fragment, and doesn't load the page again.
task open_link {
  restart on router.fragment()

  fragment = router.fragment()
  if not link.is_meant(fragment) { return }
  dismiss()
  if fragment.strip_prefix(link.prefix) is some(text) and link.read(text) is some(own) {
    if await leaving.may_open_link(own) {
      if editor.is_open { editor.close() }
      shelf.list(own)
      session.start_as_favored_side(own)
    }
  } else {
    @has_refused = true
  }

  // Otherwise a reload would open it again.
  router.replace("/")
}
