#!/usr/bin/env python3
"""Restarts the browser's graphics under the built site, and touches nothing."""
import sys
import time

sys.dont_write_bytecode = True
from support.site_test import SiteTest, main


class GraphicsRestart(SiteTest):
    # Only a canvas that's on the GPU is lost, so these give Chromium one in software.
    browser_flags = ["--enable-gpu", "--use-gl=angle", "--use-angle=swiftshader", "--ignore-gpu-blocklist",
                     "--enable-unsafe-swiftshader", "--enable-gpu-rasterization"]

    def restart_graphics(self):
        """Returns two seconds after the browser has given back each canvas that it took."""
        self.tab.evaluate("""window.lost = window.restored = 0;
            addEventListener('contextlost', () => lost++, true);
            addEventListener('contextrestored', () => restored++, true)""")
        self.tab.call("Browser.crashGpuProcess")
        self.tab.wait_until("lost > 0 && restored == lost")
        time.sleep(2)

    def test_the_hill_comes_back_as_it_was(self):
        self.tab.reduce_motion()
        self.tab.visit(self.server.url)
        self.tab.wait_for(".tools button:nth-child(2):enabled")
        before = self.tab.pixels(".board", 84, 72)
        self.restart_graphics()
        self.assertTrue(self.tab.pixels(".board", 84, 72) == before)


main()
