#!/usr/bin/env python3
"""Restarts the browser's graphics under the built site, and touches nothing."""
import statistics
import sys
import time

sys.dont_write_bytecode = True
from support.site_test import AAA, SiteTest, main

# Each canvas's pixels, with 0 for the faint ones.
COPY_CANVASES = """[...document.querySelectorAll('canvas')].map(canvas => {
    const pen = new OffscreenCanvas(canvas.width, canvas.height).getContext('2d', {willReadFrequently: true});
    pen.drawImage(canvas, 0, 0);
    const colors = new Uint32Array(pen.getImageData(0, 0, canvas.width, canvas.height).data.buffer);
    return colors.map(color => color >>> 24 > 200 ? color : 0);
})"""


class GraphicsRestart(SiteTest):
    # Only a canvas that's on the GPU is lost, so these give Chromium one in software.
    browser_flags = ["--enable-gpu", "--use-gl=angle", "--use-angle=swiftshader", "--ignore-gpu-blocklist",
                     "--enable-unsafe-swiftshader", "--enable-gpu-rasterization"]

    def restart_graphics(self):
        """Returns two seconds after the browser has given back each canvas that it took."""
        self.tab.evaluate("""window.lost = window.restored = 0;
            addEventListener('contextlost', window.countLost ??= () => lost++, true);
            addEventListener('contextrestored', window.countRestored ??= () => restored++, true)""")
        self.tab.call("Browser.crashGpuProcess")
        self.tab.wait_until("lost > 0 && restored == lost")
        time.sleep(2)

    def wipe_canvases(self):
        """A browser may take any canvas to free memory, even one that isn't on the GPU."""
        self.tab.evaluate("""for (const canvas of document.querySelectorAll('canvas')) {
            canvas.getContext('2d').reset();
            canvas.dispatchEvent(new Event('contextrestored'));
        }""")
        time.sleep(2)

    def change_on_screen(self, selector):
        """How far a restart moves the colors' levels, from 0 to 255, on average."""
        def levels():
            return [level for row in self.tab.pixels(selector, 84, 72) for color in row for level in color]

        before = levels()
        self.restart_graphics()
        return statistics.mean(abs(now - was) for now, was in zip(levels(), before))

    def test_the_hill_and_the_cards_look_as_they_did(self):
        self.tab.reduce_motion()
        self.tab.visit(self.server.url)
        self.wait_until_solved()
        self.assertEqual(self.change_on_screen(".board"), 0)
        self.tab.press("Hillside")
        time.sleep(1)

        # A card is shrunk to fit, which the browser doesn't always smooth in the same way.
        self.assertLess(self.change_on_screen(".hillside canvas"), 3)

    def check_every_canvas(self, take_them, count, has_motion):
        self.tab.evaluate(f"void (window.before = {COPY_CANVASES})")
        take_them()
        shares_kept = self.tab.evaluate(f"""{COPY_CANVASES}.map((after, canvas) => {{
            const kept = before[canvas].filter((color, at) => color && color == after[at]);
            return kept.length / before[canvas].filter(color => color).length;
        }})""")
        self.assertEqual(len(shares_kept), count)
        if has_motion:
            # The last canvas has the animals, and the leaves that fall past them.
            self.assertGreater(shares_kept.pop(), 0.5)
        self.assertEqual(shares_kept, [1] * len(shares_kept))

    def check_every_screen(self, has_motion):
        self.tab.visit(self.server.url + AAA)
        self.tab.press("Hillside", "First Snow")
        self.wait_until_solved()
        self.tab.press("Hillside")
        self.tab.evaluate("document.querySelector('.own').scrollIntoView()")
        time.sleep(2)
        self.check_every_canvas(self.restart_graphics, 7 + 2, has_motion)
        self.check_every_canvas(self.wipe_canvases, 7 + 2, has_motion)
        self.tab.press("Make a hillside")
        time.sleep(2)
        self.assertEqual(self.tab.texts(".verdict p"), ["18 refuges on the first morning"])
        self.check_every_canvas(self.restart_graphics, 2, has_motion)

    def test_every_canvas_comes_back_with_motion(self):
        self.check_every_screen(has_motion=True)

    def test_every_canvas_comes_back_with_reduced_motion(self):
        self.tab.reduce_motion()
        self.check_every_screen(has_motion=False)


main()
