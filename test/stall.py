#!/usr/bin/env -S python3 -B
"""Deals nights when the connection has gone bad since the page opened."""
import contextlib
import threading
import time
import unittest
from support.chromium import PageTest, Site, square


def refuse(_request, _is_back):
    pass


def answer_late(request, is_back):
    is_back.wait()
    Site.do_GET(request)


def refuse_late(_request, is_back):
    is_back.wait()


def stop_halfway(request, is_back):
    with request.send_head() as body:
        request.wfile.write(body.read(100))
        is_back.wait()
        request.wfile.write(body.read())


def trickle(request, is_back):
    with request.send_head() as body:
        while not is_back.wait(0.2):
            request.wfile.write(body.read(1))
        request.wfile.write(body.read())


class FaultySite(Site):
    def do_GET(self):
        self.server.reply(self)


class Stall(PageTest):
    handler = FaultySite

    def open_then_break(self, fault):
        """From now on, `fault` answers each request. The event that it's given ends a stall."""
        self.server.reply = Site.do_GET
        self.send("Network.clearBrowserCache")
        self.open()
        self.asked, self.is_back = [], threading.Event()
        self.addCleanup(self.is_back.set)

        def reply(request):
            self.asked.append(request.path)
            with contextlib.suppress(ConnectionError):
                fault(request, self.is_back)

        self.server.reply = reply

    def expect_bed(self, title):
        self.wait_until(lambda: self.heading() == f"{title}, 0 flops", seconds=5)
        self.assertTrue(any(path.endswith(".js") for path in self.asked), "no worker was asked for")

    def expect_no_change_when_back(self):
        shown = self.text("body")
        self.is_back.set()
        time.sleep(1)
        self.assertEqual(self.text("body"), shown)

    def test_calm_1_is_the_same_bed_and_keeps_its_flop_when_the_connection_is_back(self):
        self.open_then_break(answer_late)
        self.click("[aria-label=Nights]")
        self.click("[aria-label='Play Calm']")
        self.expect_bed("Calm 1")
        self.click(square("A5"))
        self.expect_no_change_when_back()
        self.assertEqual(self.heading(), "Calm 1, 1 flop")
        self.click(square("E4"))
        self.assertEqual(self.text(".ending p"), "Settled in 2 flops. It can't be done in fewer.")

    def test_whatever_the_connection_does_each_bed_is_ready_in_five_seconds(self):
        for fault in [refuse, answer_late, refuse_late, stop_halfway, trickle]:
            with self.subTest(fault.__name__):
                self.open_then_break(fault)

                # Rowdy 2973 is the slowest of all to deal.
                for kind, number in [("Rowdy", "2973"), ("Restless", "1")]:
                    self.click("[aria-label=Nights]")
                    self.run_script("it => document.querySelector(it).select()", f"#kind-{kind.lower()} input")
                    self.send("Input.insertText", text=number)
                    self.click(f"[aria-label='Play {kind}']")
                    self.expect_bed(f"{kind} {number}")
                self.expect_no_change_when_back()
            self.is_back.set()
            self.choose_night(1)


unittest.main()
