#!/usr/bin/env python3
"""Makes and shares hillsides on the built site, with a real worker, address bar and clipboard."""
import sys
import time

sys.dont_write_bytecode = True
from support.site_test import AAA, SiteTest, link, main

REFUGE = ".board [aria-label*=refuge]"

LONGEST_NAME = "🐇" * 30
LARGEST = link(LONGEST_NAME, "71" * 21, "b6d3f5", "70" * 7)
LARGEST_IN_WHITE = link(LONGEST_NAME, "71" * 21, "b6d3f5w", "07" * 7)


class OwnHillsides(SiteTest):
    def check_outrunning_the_worker(self, edits, refuges):
        """Each edit is a list of buttons. Only the last edit's refuges may ever be marked."""
        self.server.may_send_worker.clear()
        self.tab.visit(self.server.url)
        self.open_editor()
        self.tab.evaluate(f"""window.counts = new Set();
            new MutationObserver(() => counts.add(document.querySelectorAll({REFUGE!r}).length))
                .observe(document.body, {{subtree: true, attributes: true}})""")
        for buttons in edits:
            self.tab.press(*buttons)

            # That's long enough for the editor to ask for a worker.
            time.sleep(0.4)
            self.tab.wait_for_button("Play", is_enabled=False)
        self.server.may_send_worker.set()
        self.tab.wait_for_button("Play")
        self.assertEqual(self.tab.evaluate("[...counts]"), [0, refuges])

    def test_edits_that_outrun_the_worker_show_only_the_last_verdict(self):
        edits = [["Day 5", "Snow line 7"], ["Day 5", "Snow line 3"], ["Day 3", "Snow line 0"]]
        self.check_outrunning_the_worker(edits, refuges=11)

    def test_coats_that_outrun_the_worker_show_only_the_last_ones_refuges(self):
        self.check_outrunning_the_worker([["Day 3", "Snow line 0", "Patchy"], ["White"]], refuges=14)

    def test_edits_outlast_a_reload_or_a_close_that_is_declined(self):
        self.tab.visit(self.server.url)
        self.open_editor()
        self.tab.press("White")
        self.tab.wait_for_button("Play")
        for asked, command in enumerate(["Page.reload", "Page.close"], start=1):
            self.tab.call(command)
            time.sleep(1)
            self.assertEqual(self.tab.texts(".coats [aria-pressed=true]"), ["White"])
            self.assertEqual(len(self.tab.labels(REFUGE)), 11)
            self.assertEqual(self.tab.times_asked_to_stay, asked)

    def test_edits_outlast_a_link_thats_cut_short_and_are_still_asked_about(self):
        self.tab.visit(self.server.url)
        self.open_editor()
        self.tab.press("White")
        self.paste_link(AAA[:-1])
        self.tab.press("OK")
        self.tab.wait_for_button("Play")
        self.assertEqual(self.tab.times_asked_to_stay, 0)
        self.tab.call("Page.reload")
        time.sleep(1)
        self.assertEqual(len(self.tab.labels(REFUGE)), 11)
        self.assertEqual(self.tab.times_asked_to_stay, 1)
        self.tab.press("Surprise me for the hare")
        self.assertEqual(self.tab.texts("dialog h2"), ["Replace your edits?"])

    def test_back_asks_nothing_if_it_keeps_the_page_and_its_edits(self):
        # Opening the link drops this query, so Back goes to another address of the same page.
        self.tab.visit(self.server.url + "?earlier")
        self.paste_link(LARGEST)
        self.tab.wait_for(".starts")
        self.open_editor()
        self.tab.press("White")
        self.tab.evaluate("history.back(); new Promise(done => setTimeout(done, 300))")
        self.assertEqual(self.tab.texts(".coats [aria-pressed=true]"), ["White"])
        self.assertEqual(self.tab.times_asked_to_stay, 0)

    def test_the_largest_link_opens_in_its_coat_and_the_editor_does_too(self):
        self.tab.visit(self.server.url + LARGEST_IN_WHITE)
        self.tab.wait_for_button("Sit still")
        self.assertEqual(self.tab.texts(".cover"), ["Hidden: white coat on white ground"])
        self.open_editor()
        self.assertEqual(self.tab.texts(".coats [aria-pressed=true]"), ["White"])

    def test_a_surprise_comes_from_a_worker_and_can_be_played(self):
        self.tab.visit(self.server.url)
        self.open_editor()
        self.tab.press("Surprise me for the lynxes")
        self.tab.wait_for_button("Play")
        self.assertEqual(self.tab.texts("aside h2"), ["The start favors the lynxes"])
        self.tab.press("Play")
        self.tab.wait_for_button("Lie in wait")
        self.assertEqual(self.tab.texts("aside h2"), ["Dusk of day 1"])

    def test_the_largest_link_opens_and_is_shown_if_it_cant_be_copied(self):
        self.tab.visit(self.server.url + LARGEST)
        self.tab.wait_for_button("Sit still")
        self.assertEqual(self.tab.texts("#hillside"), [LONGEST_NAME])
        self.assertEqual(self.tab.evaluate("location.href"), self.server.url)
        self.refuse_clipboard()
        self.tab.press("Copy link")
        self.tab.wait_for("textarea")
        selected = "(field => field.value.slice(field.selectionStart, field.selectionEnd))"
        self.assertEqual(self.tab.evaluate(f"{selected}(document.activeElement)"), self.server.url + LARGEST)

    def test_a_link_asks_first_whether_its_loaded_or_pasted_and_back_doesnt_open_it_again(self):
        self.play_both_sides(["Sit still"])
        self.load_link(LARGEST)
        self.tab.press("Keep playing")
        self.assertEqual(self.tab.texts("#hillside, aside h2"), ["First Snow", "Dusk of day 1"])
        self.paste_link(LARGEST)
        self.tab.press("Leave", "Sit still")
        self.tab.wait_for_button("Sit still")
        for step in ["back", "forward"]:
            self.tab.evaluate(f"history.{step}(); new Promise(done => setTimeout(done, 300))")
            self.assertEqual(self.tab.texts("dialog, aside h2"), ["Morning of day 2"])

    def test_a_link_can_be_played_in_a_browser_that_refuses_all_storage(self):
        self.refuse_storage()
        self.tab.visit(self.server.url + LARGEST)
        self.tab.wait_for_button("Sit still")
        self.assertIn("wouldn't store the hillside", self.tab.texts(".toast")[0])


main()
