#!/usr/bin/env -S python3 -B
"""Makes triple clicks, which test_tabs can't, on night 13."""
import unittest
from support.chromium import PageTest, square


class MotionOff(PageTest):
    motion = "reduce"

    def setUp(self):
        super().setUp()
        self.emulate({"prefers-reduced-motion": self.motion})
        self.open()
        self.choose_night(13)

    def triple_click(self, selector):
        for count in [1, 2, 3]:
            self.click(selector, count=count)

    def test_a_triple_click_on_wait_is_two_waits(self):
        self.triple_click(".buttons > :last-child")
        self.assertEqual(self.heading(), "Too much cake, 2 flops")
        self.assertEqual(self.text(".news"), "Rolled: Otis.")

    def test_a_triple_click_on_a_square_is_one_flop(self):
        self.triple_click(square("G5"))
        self.assertEqual(self.heading(), "Too much cake, 1 flop")


class MotionOn(MotionOff):
    motion = "no-preference"


unittest.main()
