#!/usr/bin/env -S python3 -B
"""Plays with a pen, on night 8, where a flop on B1 wakes Mum."""
import unittest
from support.chromium import PageTest, square

B1 = square("B1")


class Pen(PageTest):
    def setUp(self):
        super().setUp()
        self.open()
        self.choose_night(8)

    def picture(self):
        self.let_it_draw()
        return hash(self.run_script("() => document.querySelector('.picture canvas').toDataURL()"))

    def test_one_tap_looks_until_a_second_flops_however_the_pen_comes_and_goes(self):
        plain = self.picture()
        self.hover(B1)
        forecast = self.picture()
        self.assertNotEqual(forecast, plain)
        for way_in in [[], [B1]]:
            for way_out in [["h1"], [square("C2"), ".buttons > :last-child", "h1"]]:
                self.hover("h1")
                for place in way_in:
                    self.hover(place, "pen")
                    self.assertEqual(self.picture(), forecast)
                self.click(B1, "pen")
                for place in way_out:
                    self.hover(place, "pen")
                self.assertEqual(self.heading(), "One ear open, 0 flops")
                self.assertEqual(self.text(".news"), "Tap B1 again to flop there.")
                self.assertEqual(self.picture(), forecast)
                self.click(B1, "pen")
                self.assertEqual(self.heading(), "One ear open, 1 flop")
                self.assertEqual(self.text(".ending h2"), "You woke Mum!")
                self.click(".ending button", "pen")

    def rest_a_palm(self):
        self.send("Input.dispatchTouchEvent", type="touchStart", touchPoints=[self.middle_of(square("G5"))])
        self.send("Input.dispatchTouchEvent", type="touchCancel", touchPoints=[])

    def test_nothing_before_a_first_tap_or_during_it_makes_it_a_flop(self):
        interruptions = {
            "a focus": lambda: self.run_script("it => document.querySelector(it).focus()", B1),
            "a hover": lambda: self.hover(B1, "pen"),
            "a key": lambda: self.send("Input.dispatchKeyEvent", type="keyDown", key="Shift"),
            "a palm": self.rest_a_palm,
        }
        for name, interrupt in interruptions.items():
            for is_during in [False, True]:
                with self.subTest(name, is_during=is_during):
                    self.choose_night(1)
                    self.choose_night(8)
                    self.click(square("C2"), "pen")
                    if not is_during:
                        interrupt()
                    self.point("mousePressed", B1, "pen", button="left", clickCount=1)
                    if is_during:
                        interrupt()
                    self.point("mouseReleased", B1, "pen", button="left", clickCount=1)
                    self.assertEqual(self.heading(), "One ear open, 0 flops")
                    self.assertEqual(self.text(".news"), "Tap B1 again to flop there.")

    def test_a_quick_double_tap_is_two_taps(self):
        self.click(B1, "pen")
        self.assertEqual(self.heading(), "One ear open, 0 flops")
        self.click(B1, "pen", count=2)
        self.assertEqual(self.heading(), "One ear open, 1 flop")

    def test_one_tap_on_wait_is_a_wait(self):
        self.click(".buttons > :last-child", "pen")
        self.assertEqual(self.heading(), "One ear open, 1 flop")


unittest.main()
