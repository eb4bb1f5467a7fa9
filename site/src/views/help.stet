import widgets/shortcuts
import ../keys
import ../rules/moves { Side }
import ../session

pub view Help() {
  <div class="panel">
    <details name="help" open>
      <summary>"How to play"</summary>
      <ul>
        <li>
          "Each "
          <b>"morning"</b>
          " the hare hops one square, molts one shade, or sits still. No step is diagonal."
        </li>
        <li>
          "Each "
          <b>"dusk"</b>
          " one lynx leaps up to two steps. It can turn a corner, but not cross a boulder."
        </li>
        <li>
          "The hare can be caught only while its " <b>"coat differs from the ground"</b> "."
        </li>
        <li>
          "The hare wins by outliving the last dusk. "
          if session.players is :against_page(_) {
            "The page never errs, but your side starts with a way to win."
          } else if session.favored == Side.hare {
            "It starts with a way to win, so the lynxes need it to slip."
          } else if session.favored == Side.lynxes {
            "The lynxes start with a way to win, so the hare needs them to slip."
          }
        </li>
      </ul>
    </details>
    <details name="help">
      <summary>"Keys"</summary>
      <p>"Point at a square with the arrows, and press Enter."</p>
      <shortcuts.Sheet commands={keys.commands}/>
    </details>
  </div>
}
