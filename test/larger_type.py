#!/usr/bin/env python3
"""Looks for faults in the built site's layout, with the browser's default type from 16 to 24 pixels."""
import itertools
import pathlib
import sys

sys.dont_write_bytecode = True
from support.site_test import SiteTest, main

FIND_FAULTS = (pathlib.Path(__file__).parent / "support/layout_faults.js").read_text()
HINT = ".tools button:nth-child(2)"
THAW = "#hillside=6677766556f65544554443c3333322222b21111111-b6d3f5w-0357-54686177-fd700e48"

# Each is a width, a height and a size of type.
SMALL_WINDOWS = [
    (*size, type_size) for size, type_size in itertools.product([(640, 360), (844, 390), (390, 844)], [20, 24])
]


class LargerType(SiteTest):
    def setUp(self):
        super().setUp()
        self.tab.reduce_motion()

    def check(self, screen, windows):
        with self.subTest(screen):
            faults = {}
            for window in windows:
                self.tab.set_window(*window)
                faults[window] = self.tab.evaluate(FIND_FAULTS)
            self.assertEqual({window: found for window, found in faults.items() if found}, {})

    def win_on_thaw(self):
        self.tab.visit(self.server.url + "?afresh" + THAW)
        for _ in range(4):
            self.tab.click(HINT)
            self.tab.click(":is(.moves .winning, .board [aria-label*='sure to win'])")
        self.tab.wait_for(".next button:nth-child(2)")

    def test_the_game_the_dialog_the_editor_and_a_result_fit_small_windows(self):
        self.tab.visit(self.server.url)
        self.check("First Snow", SMALL_WINDOWS)
        self.tab.click("#hillside")
        self.check("the hillside dialog", SMALL_WINDOWS)
        self.tab.click("dialog .primary")
        self.check("the editor", SMALL_WINDOWS)
        self.win_on_thaw()
        self.check("a result", SMALL_WINDOWS)


main()
