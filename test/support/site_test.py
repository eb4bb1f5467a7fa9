"""What the scripts that play the built site share."""
import os
import unittest
import zlib

from . import chromium

# This is `lost_moves` of site/src/player.tests.
LOST_GAME = ["Sit still", "c4", "Sit still", "b5", "Sit still", "b6"]
QUIET_DAY = ["Sit still", "Lie in wait"]

# "AAA" is First Snow with a white hare.
AAA = "#hillside=6677766556f65544554443c3333322222b21111111-b6d3f5w-775230-414141-93174bb6"


def link(name, ground, start, forecast):
    """Follows README.md, and shares no code with the page."""
    body = f"{ground}-{start}-{forecast}-{name.encode().hex()}"
    return f"#hillside={body}-{zlib.crc32(body.encode()):08x}"


class SiteTest(unittest.TestCase):
    browser_flags = []

    def setUp(self):
        self.server = chromium.Server()
        self.addCleanup(self.server.close)
        self.tab = chromium.Tab(self.browser_flags)
        self.addCleanup(self.tab.close)

    def refuse_storage(self):
        self.tab.call("Page.addScriptToEvaluateOnNewDocument", source="""
            Object.defineProperty(window, 'localStorage', {
                get() { throw new DOMException('Access is denied', 'SecurityError') }
            })""")

    def refuse_clipboard(self):
        self.tab.evaluate("""
            navigator.clipboard.writeText = () => Promise.reject(new DOMException('', 'NotAllowedError'));
            document.execCommand = () => false""")

    def load_link(self, fragment):
        """A browser only loads the page again if more than the fragment changes, so this adds a query."""
        self.tab.visit(self.server.url + "?afresh" + fragment)

    def paste_link(self, fragment):
        """This changes only the fragment, so the page stays loaded."""
        self.tab.evaluate(f"location.hash = {fragment!r}")

    def wait_until_solved(self):
        """Hint is off until the hillside is solved, and it's the person's turn."""
        self.tab.wait_for_button("Hint")

    def open_editor(self):
        self.tab.press("Hillside", "Make a hillside")

    def play_both_sides(self, moves):
        self.tab.call("Storage.clearDataForOrigin", origin=self.server.url, storageTypes="local_storage")
        self.tab.visit(self.server.url)
        self.tab.press("Two players", *moves)


def main():
    if chromium.PROGRAM:
        unittest.main()
    else:
        with open(os.environ["SKIP_FILE"], "w") as reason:
            reason.write("Chromium wasn't found.")
