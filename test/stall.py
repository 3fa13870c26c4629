#!/usr/bin/env -S python3 -B
"""Deals nights when the connection has gone bad since the page opened."""
import threading
import time
import unittest
from support.chromium import PageTest, Site, square


class StallingSite(Site):
    def do_GET(self):
        self.server.before_reply(self)
        super().do_GET()


class Stall(PageTest):
    handler = StallingSite

    def setUp(self):
        super().setUp()
        self.server.before_reply = lambda _: None
        self.has_stalled, self.is_back = threading.Event(), threading.Event()
        self.addCleanup(self.is_back.set)
        self.open()

    def stall(self, request):
        if request.path.endswith(".js"):
            self.has_stalled.set()
        self.is_back.wait(60)

    def test_a_bed_is_ready_in_five_seconds_and_stays_when_the_connection_is_back(self):
        self.server.before_reply = self.stall
        self.click("[aria-label=Nights]")
        self.click("[aria-label='Play Calm']")
        self.wait_until(lambda: self.heading() == "Calm 1, 0 flops", seconds=5)
        self.assertTrue(self.has_stalled.is_set())
        self.click(square("A5"))
        shown = self.text("body")
        self.is_back.set()
        time.sleep(2)
        self.assertEqual(self.heading(), "Calm 1, 1 flop")
        self.assertEqual(self.text("body"), shown)
        self.click(square("E4"))
        self.assertEqual(self.text(".ending p"), "Settled in 2 flops. It can't be done in fewer.")


unittest.main()
