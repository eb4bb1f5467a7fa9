#!/usr/bin/env python3
"""Looks for faults in the built site's layout, with the browser's default type from 16 to 24 pixels."""
import itertools
import pathlib
import random
import sys

sys.dont_write_bytecode = True
from support.site_test import QUIET_DAY, SiteTest, link, main

FIND_FAULTS = (pathlib.Path(__file__).parent / "support/layout_faults.js").read_text()
THAW = "#hillside=6677766556f65544554443c3333322222b21111111-b6d3f5w-0357-54686177-fd700e48"

# Each is a width, a height and a size of type.
SMALL_WINDOWS = [
    (*size, type_size) for size, type_size in itertools.product([(640, 360), (844, 390), (390, 844)], [20, 24])
]

# It has the widest name and the longest forecast, and its top row is drawn as high as any can be.
WIDEST_NAME = "W" * 30
WIDEST = link(WIDEST_NAME, "".join(height * 7 for height in "765432"), "b6d3f5p", "6" * 14)


def drawn_windows(dice):
    """The two that are tightest, and then any of the wide ones or the phone, with any size of type."""
    yield from [(640, 360, 24), (390, 844, 24), (390, 844, dice.randint(16, 23)), (640, 360, dice.randint(16, 23))]
    for widest in [800, 1000, 1400, 2560]:
        width = dice.randint(640, widest)
        yield width, dice.choice([360, dice.randint(360, width - 1)]), dice.randint(16, 24)


class LargerType(SiteTest):
    maxDiff = None

    def setUp(self):
        super().setUp()
        self.tab.reduce_motion()

    def check(self, screen, windows):
        with self.subTest(screen):
            faults = {}
            for window in windows:
                self.tab.set_window(*window)
                faults[window] = self.tab.evaluate(FIND_FAULTS)
            self.assertEqual({window: found for window, found in faults.items() if found}, {})

    def win_on_thaw(self):
        self.load_link(THAW)
        for _ in range(4):
            self.tab.press("Hint")
            squares = [label[:2] for label in self.tab.labels(".board [aria-label*='sure to win']")]
            self.tab.press((squares + self.tab.texts(".moves .winning span"))[0])
        self.tab.wait_for_button("Next: First Snow, as the hare")
        self.tab.wait_for_button("Replay from day 1")

    def test_the_game_the_dialog_the_editor_and_a_result_fit_small_windows(self):
        self.tab.visit(self.server.url)
        self.check("First Snow", SMALL_WINDOWS)
        self.tab.press("Hillside")
        self.check("the hillside dialog", SMALL_WINDOWS)
        self.tab.press("Make a hillside")
        self.check("the editor", SMALL_WINDOWS)
        self.win_on_thaw()
        self.check("a result", SMALL_WINDOWS)
        self.check_that_words_grow()

    def fullest_screens(self):
        """Goes through each kind of screen with the most that it can hold, and yields its name."""
        tab = self.tab
        self.win_on_thaw()
        yield "a win"
        self.paste_link(WIDEST)
        tab.press("Hint")
        yield "a turn on an own hillside"
        self.refuse_clipboard()
        tab.press("Copy link")
        tab.wait_for("textarea")
        yield "a link that wasn't copied"
        tab.press("Done", "Two players", *QUIET_DAY * 14, "Morning 14")
        yield "fourteen maps"
        tab.press("Hillside")
        yield "the cards"
        tab.press(f"Delete {WIDEST_NAME}")
        yield "the question before deleting"
        tab.press("Cancel", "Make a hillside", "Day 14", "Snow line 0")
        tab.wait_for_button("Play")
        tab.press("Keys")
        yield "the editor"
        self.paste_link(WIDEST)
        tab.wait_for("dialog")
        yield "a link's question"
        tab.press("Keep editing", "Cancel", "Hillside", "The Long Autumn")
        tab.press("Molt patchy", "Lie in wait", "Hint", "Keys")
        yield "a hare's three hinted buttons, and the keys"
        tab.press("Lynxes", "Leave", "Hint")
        yield "the lynxes' hinted buttons"

    def test_the_fullest_screens_fit_any_window_and_type(self):
        dice = random.Random(1)
        for screen in self.fullest_screens():
            for has_touch in [True, False]:
                # A touch screen gets larger controls.
                self.tab.call("Emulation.setTouchEmulationEnabled", enabled=has_touch)
                self.check(screen, drawn_windows(dice))
                self.check_that_the_turn_is_in_sight()

    def check_that_the_turn_is_in_sight(self):
        """These are the least windows that README.md gives."""
        for window in [(800, 450, 20), (960, 540, 24)]:
            self.tab.set_window(*window)
            self.assertTrue(self.tab.evaluate("""[...document.querySelectorAll('.board, .moves button')]
                .every(element => element.getBoundingClientRect().bottom + scrollY <= innerHeight)"""), window)

    def check_that_words_grow(self):
        for size in [(640, 360), (390, 844)]:
            grown = []
            for type_size in [16, 20, 24]:
                self.tab.set_window(*size, type_size)
                grown.append(self.tab.evaluate("""[...document.querySelectorAll('h1, h2, h3, p, b, small, button')]
                    .map(element => parseFloat(getComputedStyle(element).fontSize))"""))
            self.assertEqual([sizes for sizes in zip(*grown) if not sizes[0] < sizes[1] < sizes[2]], [])


main()
