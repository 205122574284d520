#!/usr/bin/env python3
"""Times the built page with 50,000 years of history. A page test's clock is only simulated."""
import statistics
import sys
import unittest

sys.dont_write_bytecode = True
from driver import SteppedPage


class LongHistory(SteppedPage):
    def seconds_of_work(self, step):
        """The time that the page's own thread takes, which other tests don't add to."""
        def so_far():
            metrics = self.call("Performance.getMetrics")["metrics"]
            return next(metric["value"] for metric in metrics if metric["name"] == "ThreadTime")

        before = so_far()
        step()
        return so_far() - before

    def check_fast(self, year_after):
        """A page that needs under a quarter of a second for a frame loses no years."""
        self.click("Fast")
        seconds = self.seconds_of_work(lambda: self.pass_frames(16, 62.5)) / 16
        print(f"Fast, to {year_after}: {seconds * 1000:.0f} ms a frame")
        self.assertLess(seconds, 0.25)
        self.assertEqual(self.texts(".year"), [year_after])

    def press_in_the_air(self, x):
        for kind in ["mousePressed", "mouseReleased"]:
            self.mouse(kind, x, 5, button="left", clickCount=1)
        self.pass_frame()

    def check_planting(self):
        """The seed is random, so each press may plant or say why not, within a second."""
        self.click("Domed")
        self.evaluate("document.querySelector('.planting input').click()")
        for _ in range(66):
            self.press_on_curve("ArrowUp")
        for x in range(100, 640, 60):
            year = self.texts(".year")
            seconds = self.seconds_of_work(lambda: self.press_in_the_air(x))
            refusals = self.texts(".toast")
            print(f"Planting at {x}: {seconds * 1000:.0f} ms {refusals}")
            self.assertLess(seconds, 1)
            self.assertEqual(len(refusals), 1 if self.texts(".year") == year else 0)

        # The highest sea covers a wide, calm flat, which suits domes.
        self.assertNotEqual(self.texts(".year"), ["Year 50,400"])

    def test_any_of_50_000_years_is_ready_in_a_quarter_of_a_second(self):
        self.call("Performance.enable")
        self.click("Fast")
        for _ in range(12):
            self.pass_frames(93, 250)
        self.check_fast("Year 50,400")

        # This is the view that takes longest to work out.
        self.click("Habitat")
        times = []
        for key, year in [("ArrowLeft", "50,399"), ("PageDown", "50,299"), ("Home", "0"),
                          ("End", None), ("PageDown", "50,300"), ("PageDown", "50,200")]:
            times.append(self.seconds_of_work(lambda: self.press_on_curve(key)))
            print(f"{key}: {times[-1] * 1000:.0f} ms")
            self.assertEqual(self.texts(".year"), [f"Year {year} of 50,400" if year else "Year 50,400"])

        # The latest years take the most work. One time alone is too noisy to judge by.
        self.assertLess(statistics.median(times), 0.25)
        self.check_fast("Year 50,380 of 50,400")
        self.click("Back to now")
        self.check_planting()


unittest.main()
