// What the page says when a link can't be copied, or can't be opened.
import browser
import widgets/dialog
import ../sharing

pub view LinkDialogs() {
  if sharing.uncopied is some(address) {
    <dialog.Dialog aria-label="The link" on.close={sharing.dismiss()}>
      <label>
        "This browser wouldn't copy the link, so here it is."
        <textarea readonly autofocus value={address} on.mount={element.select()}></textarea>
      </label>
      <footer><button on.click={sharing.dismiss()}>"Done"</button></footer>
    </dialog.Dialog>
  }
  if sharing.has_refused {
    <dialog.Dialog aria-label="The link" on.close={sharing.dismiss()}>
      <p role="alert">
        "This link is cut short or doesn't hold a valid hillside, so it wasn't opened."
      </p>
      <footer><button on.click={sharing.dismiss()}>"OK"</button></footer>
    </dialog.Dialog>
  }
}
