"""Drives the built site in Chromium, for what test_tabs doesn't have, such as a pen."""
import functools
import http.server
import json
import os
import shutil
import subprocess
import tempfile
import threading
import time
import unittest


class Site(http.server.SimpleHTTPRequestHandler):
    def log_message(self, *_):
        pass


def square(name):
    return f"#square-{name}"


class PageTest(unittest.TestCase):
    """Each test gets a server and a browser of its own. Motion is off, so a flop plays at once."""

    handler = Site

    def setUp(self):
        handler = functools.partial(self.handler, directory=os.environ["SITE"])
        self.server = http.server.ThreadingHTTPServer(("127.0.0.1", 0), handler)
        threading.Thread(target=self.server.serve_forever, daemon=True).start()
        self.addCleanup(self.server.server_close)
        self.addCleanup(self.server.shutdown)
        self.start_browser()
        self.emulate({})

    def start_browser(self):
        names = ["chromium", "chromium-browser", "chrome-headless-shell", "google-chrome"]
        found = [os.getenv("CHROME"), os.getenv("CHROME_PATH"), *map(shutil.which, names)]
        self.assertTrue(any(found), "Chromium isn't on PATH")
        profile = tempfile.TemporaryDirectory(ignore_cleanup_errors=True)
        self.addCleanup(profile.cleanup)

        # Chromium takes commands on descriptor 3 and answers on 4. As root it has no sandbox.
        self.browser = subprocess.Popen(
            ["sh", "-c", 'exec "$@" 3<&0 4>&1 >/dev/null 2>&1', "sh", next(filter(None, found)),
             "--headless", "--remote-debugging-pipe", f"--user-data-dir={profile.name}",
             *(["--no-sandbox"] if os.geteuid() == 0 else [])],
            stdin=subprocess.PIPE, stdout=subprocess.PIPE,
        )
        self.addCleanup(self.browser.communicate)
        self.addCleanup(self.browser.terminate)
        self.unread, self.session = b"", {}
        tab = self.send("Target.createTarget", url="about:blank")
        self.session = self.send("Target.attachToTarget", **tab, flatten=True)

    def send(self, method, **params):
        command = {"id": 1, "method": method, "params": params, **self.session}
        self.browser.stdin.write(json.dumps(command).encode() + b"\0")
        self.browser.stdin.flush()
        while True:
            while b"\0" not in self.unread:
                more = self.browser.stdout.read1()
                self.assertTrue(more, "Chromium has gone")
                self.unread += more
            message, self.unread = self.unread.split(b"\0", 1)
            reply = json.loads(message)
            if "id" in reply:
                self.assertNotIn("error", reply)
                return reply["result"]

    def run_script(self, function, *arguments):
        call = f"({function})(...{json.dumps(arguments)})"
        reply = self.send("Runtime.evaluate", expression=call, awaitPromise=True, returnByValue=True)
        self.assertNotIn("exceptionDetails", reply)
        return reply["result"].get("value")

    def emulate(self, media):
        media = {"prefers-reduced-motion": "reduce", **media}
        self.send("Emulation.setEmulatedMedia", features=[{"name": k, "value": media[k]} for k in media])

    def open(self, width=1280, height=800, pixel_ratio=1):
        self.send("Emulation.setDeviceMetricsOverride",
                  width=width, height=height, deviceScaleFactor=pixel_ratio, mobile=False)
        self.send("Page.navigate", url=f"http://127.0.0.1:{self.server.server_port}/")
        self.wait_until(self.heading)

    def wait_until(self, condition, seconds=30):
        deadline = time.monotonic() + seconds
        while not condition():
            self.assertLess(time.monotonic(), deadline, f"waited {seconds} seconds in vain")
            time.sleep(0.05)

    def let_it_draw(self):
        self.run_script("async () => { for (const _ of [1, 2]) await new Promise(requestAnimationFrame) }")

    def text(self, selector):
        """The text of each match that shows, with commas between."""
        return self.run_script("""selector => [...document.querySelectorAll(selector)]
          .filter(it => it.checkVisibility({ visibilityProperty: true }))
          .map(it => it.textContent).join(", ")""", selector)

    def heading(self):
        """The night's name and its flops, as in "Calm 1, 0 flops"."""
        return self.text(".briefing h2, .score strong")

    def middle_of(self, selector):
        return self.run_script("""selector => {
          const element = document.querySelector(selector)
          element.scrollIntoView({ block: "nearest" })
          const { x, y, width, height } = element.getBoundingClientRect()
          return { x: x + width / 2, y: y + height / 2 }
        }""", selector)

    def point(self, event, selector, pointer, **more):
        self.send("Input.dispatchMouseEvent",
                  type=event, pointerType=pointer, **self.middle_of(selector), **more)
        self.let_it_draw()

    def hover(self, selector, pointer="mouse"):
        self.point("mouseMoved", selector, pointer)

    def click(self, selector, pointer="mouse", count=1):
        for event in ["mousePressed", "mouseReleased"]:
            self.point(event, selector, pointer, button="left", clickCount=count)

    def choose_night(self, number):
        self.click("[aria-label=Nights]")
        self.click(f"#night-{number}")
