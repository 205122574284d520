#!/usr/bin/env python3
"""Drags the built page's sea with a pen and with every button, which a page test's tab can't do."""
import sys
import unittest

sys.dont_write_bytecode = True
from driver import Page


class DraggingTheSea(Page):
    """The sea begins 230 pixels down, and its handle covers x = 600."""

    def setUp(self):
        super().setUp()
        self.click("Pause")

    def sea(self):
        """Its height in meters, and the trend that's chosen."""
        self.pass_frame()
        [height] = self.texts(".handle")
        [trend] = self.texts("[aria-label=Sea] [aria-pressed=true]")
        return float(height.removesuffix(" m")), trend

    def drag_up(self, x, y, button, pointer="mouse"):
        """Drags by 50 pixels, which is 12.5 m."""
        if pointer == "finger":
            self.call("Input.dispatchTouchEvent", type="touchStart", touchPoints=[{"x": x, "y": y}])
            self.call("Input.dispatchTouchEvent", type="touchMove", touchPoints=[{"x": x, "y": y - 50}])
            self.call("Input.dispatchTouchEvent", type="touchEnd", touchPoints=[])
        else:
            for kind, at in [("mousePressed", y), ("mouseMoved", y - 50), ("mouseReleased", y - 50)]:
                self.mouse(kind, x, at, button=button, pointerType=pointer, clickCount=1)

    def test_right_button_leaves_the_handle_alone(self):
        height, _ = self.sea()
        self.drag_up(600, 230, "right")
        self.assertEqual(self.sea(), (height, "Ice ages"))

    def test_only_the_main_button_a_finger_or_a_pen_takes_hold(self):
        for pointer, button, takes_hold in [
            ("mouse", "left", True),
            ("finger", None, True),
            ("pen", "left", True),
            ("mouse", "right", False),
            ("mouse", "middle", False),
            ("mouse", "forward", False),
        ]:
            for place, x in [("handle", 600), ("surface", 500)]:
                with self.subTest(pointer=pointer, button=button, place=place):
                    self.check_drag(x, button, pointer, takes_hold)

    def check_drag(self, x, button, pointer, takes_hold):
        for name in ["Start over", "Clear the reef", "Ice ages"]:
            self.click(name)
        self.assertEqual(self.sea(), (0.0, "Ice ages"))
        self.drag_up(x, 230, button, pointer)
        self.assertEqual(self.sea(), (12.5, "Hold") if takes_hold else (0.0, "Ice ages"))


unittest.main()
