#!/usr/bin/env python3
"""Runs the built page on a touch phone for 100,000 years, which a page test would be slow at."""
import sys
import unittest

sys.dont_write_bytecode = True
from driver import SteppedPage


class TouchPhone(SteppedPage):
    def check_phone(self):
        """Returns where the picture and the panel lie, having checked that nothing is cut off."""
        def boxes(selector):
            return self.evaluate(f"""[...document.querySelectorAll('{selector}')]
                .map(element => element.getBoundingClientRect().toJSON())""")

        size = "[document.documentElement.scrollWidth, document.documentElement.scrollHeight]"
        self.assertEqual(self.evaluate(size), [390, 800], self.texts(".year"))
        for box in boxes(".dock *"):
            self.assertTrue(box["left"] >= 0 and box["right"] <= 390 and box["bottom"] <= 800, box)
        return boxes(".stage, .panel")

    def test_a_touch_phone_keeps_one_layout_for_100_000_years(self):
        self.call("Emulation.setDeviceMetricsOverride",
                  width=390, height=800, deviceScaleFactor=0.25, mobile=False)
        self.call("Emulation.setTouchEmulationEnabled", enabled=True)
        self.assertTrue(self.evaluate("matchMedia('(pointer: coarse)').matches"))
        layout = self.check_phone()

        # A frame takes 45 years, so this stops at every length of heading.
        for frames in [1, 2, 20] + [200] * 11:
            self.click("Fast")
            self.pass_frames(frames, 250)
            for key in ["End", "ArrowLeft", "Home", "End"]:
                self.press_on_curve(key)
                self.assertEqual(self.check_phone(), layout, self.texts(".year"))
        self.assertEqual(self.texts(".year"), ["Year 100,035"])


unittest.main()
