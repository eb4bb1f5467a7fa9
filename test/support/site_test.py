"""What the scripts that play the built site share."""
import os
import unittest
import zlib

from . import chromium

HARE_SITS = ".moves button:first-child"
LYNXES_WAIT = ".moves button:last-child"
B6, B5, C4 = "#square-1", "#square-8", "#square-16"

# This is `lost_game` of review.tests.
LOST_GAME = [HARE_SITS, C4, HARE_SITS, B5, HARE_SITS, B6]

# "AAA" is First Snow with a white hare.
AAA = "#hillside=6677766556f65544554443c3333322222b21111111-b6d3f5w-775230-414141-93174bb6"


def link(name, ground, start, forecast):
    """Follows README.md, and shares no code with the page."""
    body = f"{ground}-{start}-{forecast}-{name.encode().hex()}"
    return f"#hillside={body}-{zlib.crc32(body.encode()):08x}"


class SiteTest(unittest.TestCase):
    browser_flags = []

    def setUp(self):
        self.server = chromium.Server()
        self.addCleanup(self.server.close)
        self.tab = chromium.Tab(self.browser_flags)
        self.addCleanup(self.tab.close)

    def refuse_storage(self):
        self.tab.call("Page.addScriptToEvaluateOnNewDocument", source="""
            Object.defineProperty(window, 'localStorage', {
                get() { throw new DOMException('Access is denied', 'SecurityError') }
            })""")

    def refuse_clipboard(self):
        self.tab.evaluate("""
            navigator.clipboard.writeText = () => Promise.reject(new DOMException('', 'NotAllowedError'));
            document.execCommand = () => false""")

    def open_editor(self):
        self.tab.click("#hillside")
        self.tab.click("dialog .primary")

    def play_both_sides(self, moves):
        self.tab.call("Storage.clearDataForOrigin", origin=self.server.url, storageTypes="local_storage")
        self.tab.visit(self.server.url)
        self.tab.click("#masthead .segmented button:last-child")
        for move in moves:
            self.tab.click(move)


def main():
    if chromium.PROGRAM:
        unittest.main()
    else:
        with open(os.environ["SKIP_FILE"], "w") as reason:
            reason.write("Chromium wasn't found.")
