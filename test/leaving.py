#!/usr/bin/env python3
"""Chooses to stay on the built page. A page test's tab always agrees to leave."""
import sys
import unittest

sys.dont_write_bytecode = True
from driver import Page


class Leaving(Page):
    def figures(self):
        return self.texts(".year, .handle, .ledger b")

    def test_staying_loses_nothing(self):
        self.click("Fast")
        self.wait_until(lambda: self.texts(".ledger b")[2] != "0")
        self.click("Pause")
        before = self.figures()
        for leave, params in [
            ("Page.reload", {}),
            ("Runtime.evaluate", {"expression": "history.back()"}),
            ("Page.close", {}),
        ]:
            self.send(leave, **params)
            self.assertEqual(self.event("Page.javascriptDialogOpening")["type"], "beforeunload")
            self.call("Page.handleJavaScriptDialog", accept=False)
            self.pass_frame()
            self.assertEqual(self.figures(), before)

        self.click("Play")
        self.wait_until(lambda: self.figures() != before)

    def test_it_asks_while_year_0_shows(self):
        self.click("Fast")
        self.wait_until(lambda: self.texts(".ledger b")[2] != "0")
        self.press_on_curve("Home")
        self.assertEqual(self.texts(".ledger b"), ["0", "0", "0"])
        self.send("Page.reload")
        self.assertEqual(self.event("Page.javascriptDialogOpening")["type"], "beforeunload")
        self.call("Page.handleJavaScriptDialog", accept=False)
        self.assertRegex(self.texts(".year")[0], "^Year 0 of ")
        self.click("Start over")
        self.click("Clear the reef")
        self.assertEqual(self.texts(".year, polyline"), ["Year 0"])


unittest.main()
