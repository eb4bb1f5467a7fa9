#!/usr/bin/env python3
"""Looks at what the built site's heights and small maps really show."""
import itertools
import sys

sys.dont_write_bytecode = True
from support import small_maps
from support.site_test import LOST_GAME, QUIET_DAY, SiteTest, main

GROUND_COLORS = {"white": {"snow"}, "patchy": {"snow", "earth"}, "brown": {"earth"}}


class Pictures(SiteTest):
    def test_no_animal_mark_or_highlight_can_be_drawn_over_a_height(self):
        for turn in [0, 1, len(LOST_GAME)]:
            with self.subTest(turn=turn):
                self.play_both_sides(LOST_GAME[:turn])
                self.assertEqual(self.tab.are_in_front(".board .height"), [True] * 39)

    def test_refuges_on_a_small_map_are_white_patchy_or_brown(self):
        self.play_both_sides(LOST_GAME)
        self.tab.wait_for(".morning")
        colors = small_maps.colors_on(self.tab, day=3)
        for square, ground in {"d6": "white", "d4": "patchy", "d3": "brown"}.items():
            self.assertEqual(colors[square], GROUND_COLORS[ground] | {"green"})

    def test_a_boulder_on_a_small_map_isnt_a_hole(self):
        self.play_both_sides(LOST_GAME)
        self.tab.wait_for(".morning")
        self.assertEqual(small_maps.colors_on(self.tab, day=3)["d5"], {"stone"})

    def test_every_small_map_shows_what_the_hills_labels_say_even_under_the_hare(self):
        self.play_both_sides(QUIET_DAY * 6)
        for coat, day in itertools.product(["brown", "patchy", "white"], range(1, 7)):
            self.tab.press(f"If {coat}", f"Morning {day}")
            colors = small_maps.colors_on(self.tab, day)
            for label in self.tab.labels(".board button"):
                square, *facts = label.split(", ")
                if "refuge" in facts:
                    self.assertEqual(colors[square], GROUND_COLORS[facts[1]] | {"green"}, label)
                else:
                    self.assertNotIn("green", colors[square], label)
                    self.assertEqual("stone" in colors[square], "boulder" in facts, label)


main()
