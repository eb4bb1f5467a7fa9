#!/usr/bin/env python3
"""Tries the built site on what a page test can't, such as a real worker and high contrast."""
import sys
import time

sys.dont_write_bytecode = True
from support.site_test import LOST_GAME, SiteTest, main


class BuiltSite(SiteTest):
    def check_refuges(self):
        self.play_both_sides(LOST_GAME)
        self.tab.wait_for(".morning")
        self.assertTrue(self.server.was_asked_for_worker)
        self.assertEqual(self.tab.texts(".morning small"), ["18 refuges", "17 refuges", "19 refuges"])

    def test_a_worker_finds_the_refuges(self):
        self.check_refuges()

    def test_the_page_finds_them_if_its_worker_cant_be_loaded(self):
        self.server.has_worker = False
        self.check_refuges()

    def test_a_game_that_ends_unsolved_still_turns_to_its_deciding_morning(self):
        self.server.may_send_worker.clear()
        self.play_both_sides(LOST_GAME)
        time.sleep(3)
        self.assertEqual(self.tab.texts(".verdict"), ["Working back from the last day…"])
        self.server.may_send_worker.set()
        self.tab.wait_for(".next button")
        self.assertEqual(self.tab.texts(".next button"), ["Replay from day 2"])

    def review_after(self, presses, is_late):
        if is_late:
            self.server.may_send_worker.clear()
        self.play_both_sides(LOST_GAME)
        if not is_late:
            self.tab.wait_for(".next button")
        self.tab.press(*presses)
        if is_late:
            time.sleep(3)
            self.assertEqual(self.tab.texts(".morning"), [])
            self.server.may_send_worker.set()
        self.tab.wait_for(".next button")
        return self.tab.texts("main")

    def test_the_review_is_the_same_however_late_the_solution_comes(self):
        errands = {
            "nothing": [],
            "picking a day": ["Day 3"],
            "picking a coat": ["If white"],
        }
        for name, presses in errands.items():
            with self.subTest(meanwhile=name):
                late = self.review_after(presses, is_late=True)
                self.assertEqual(late, self.review_after(presses, is_late=False))

    def test_a_game_against_the_page_comes_back_before_its_solution_does(self):
        self.tab.visit(self.server.url)
        self.tab.press("b5")
        self.tab.wait_for_button("Sit still")
        left = self.tab.labels(".board button")
        self.server.may_send_worker.clear()
        self.tab.visit(self.server.url)
        self.assertEqual(self.tab.texts("aside h2"), ["Morning of day 2"])
        unmarked = [label.removesuffix(", in reach").removesuffix(", caught at dusk") for label in left]
        self.assertEqual(self.tab.labels(".board button"), unmarked)
        self.server.may_send_worker.set()
        self.wait_until_solved()
        self.assertEqual(self.tab.labels(".board button"), left)

    def test_play_is_the_same_in_a_browser_that_refuses_all_storage(self):
        self.play_both_sides(LOST_GAME[:3])
        usual = self.tab.texts("body")
        self.refuse_storage()
        self.play_both_sides(LOST_GAME[:3])
        self.assertEqual(self.tab.texts("body"), usual)
        self.tab.visit(self.server.url)
        self.assertEqual(self.tab.texts("aside h2"), ["Morning of day 1"])

    def test_the_forecast_has_three_shades_in_high_contrast(self):
        self.tab.visit(self.server.url)
        self.tab.set_high_contrast(True)
        self.assertEqual(len(set(self.tab.backgrounds(".day span"))), 3)

    def test_whatever_speaks_only_by_its_color_keeps_it_in_high_contrast(self):
        wordless = "main :is(span, i):empty, main button:empty:focus-visible"
        for turn in [0, 1, len(LOST_GAME)]:
            with self.subTest(turn=turn):
                self.play_both_sides(LOST_GAME[:turn])
                self.tab.focus("c4")
                self.tab.wait_for(".board :focus-visible")
                self.tab.set_high_contrast(False)
                usual = self.tab.backgrounds(wordless)
                self.tab.set_high_contrast(True)
                self.assertEqual(self.tab.backgrounds(wordless), usual)


main()
