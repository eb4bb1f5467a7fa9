#!/usr/bin/env python3
"""Restarts the browser's graphics under the built site, and touches nothing."""
import sys
import time

sys.dont_write_bytecode = True
from support.site_test import AAA, SiteTest, main

# Each canvas's opaque pixels, with 0 for the others.
COPY_CANVASES = """[...document.querySelectorAll('canvas')].map(canvas => {
    const pen = new OffscreenCanvas(canvas.width, canvas.height).getContext('2d', {willReadFrequently: true});
    pen.drawImage(canvas, 0, 0);
    const colors = new Uint32Array(pen.getImageData(0, 0, canvas.width, canvas.height).data.buffer);
    return colors.map(color => color >>> 24 == 255 ? color : 0);
})"""


class GraphicsRestart(SiteTest):
    # Only a canvas that's on the GPU is lost, so these give Chromium one in software.
    browser_flags = ["--enable-gpu", "--use-gl=angle", "--use-angle=swiftshader", "--ignore-gpu-blocklist",
                     "--enable-unsafe-swiftshader", "--enable-gpu-rasterization"]

    def restart_graphics(self):
        """Returns two seconds after the browser has given back each canvas that it took."""
        self.tab.evaluate("""window.lost = window.restored = 0;
            addEventListener('contextlost', window.countLost ??= () => lost++, true);
            addEventListener('contextrestored', window.countRestored ??= () => restored++, true)""")
        self.tab.call("Browser.crashGpuProcess")
        self.tab.wait_until("lost > 0 && restored == lost")
        time.sleep(2)

    def test_the_hill_comes_back_as_it_was(self):
        self.tab.reduce_motion()
        self.tab.visit(self.server.url)
        self.tab.wait_for(".tools button:nth-child(2):enabled")
        before = self.tab.pixels(".board", 84, 72)
        self.restart_graphics()
        self.assertTrue(self.tab.pixels(".board", 84, 72) == before)

    def check_every_canvas(self, count, has_motion):
        self.tab.evaluate(f"void (window.before = {COPY_CANVASES})")
        self.restart_graphics()
        self.assertEqual(self.tab.evaluate("restored"), count)
        shares_kept = self.tab.evaluate(f"""{COPY_CANVASES}.map((after, canvas) => {{
            const kept = before[canvas].filter((color, at) => color && color == after[at]);
            return kept.length / before[canvas].filter(color => color).length;
        }})""")
        if has_motion:
            # The last canvas has the animals, and the leaves that fall past them.
            self.assertGreater(shares_kept.pop(), 0.5)
        self.assertEqual(shares_kept, [1] * len(shares_kept))

    def check_every_screen(self, has_motion):
        self.tab.visit(self.server.url + AAA)
        self.tab.click("#hillside")
        self.tab.click(".hillside")
        self.tab.wait_for(".tools button:nth-child(2):enabled")
        self.tab.click("#hillside")
        self.tab.evaluate("document.querySelector('.own').scrollIntoView()")
        time.sleep(2)
        self.check_every_canvas(2 + 7, has_motion)
        self.tab.click("dialog .primary")
        time.sleep(2)
        self.assertEqual(self.tab.texts(".verdict p"), ["18 refuges on the first morning"])
        self.check_every_canvas(2, has_motion)

    def test_every_canvas_comes_back_with_motion(self):
        self.check_every_screen(has_motion=True)

    def test_every_canvas_comes_back_with_reduced_motion(self):
        self.tab.reduce_motion()
        self.check_every_screen(has_motion=False)


main()
