#!/usr/bin/env -S python3 -B
"""Reads the page's pixels in high-contrast mode, in the light theme and the dark."""
import unittest
from support.chromium import PageTest, square

# Gives a measure `lights`, which lists how light a box's pixels are, darkest first. The ratio of
# two of those is their contrast, as WCAG defines it.
MEASURE = """async (png, selector) => {
  const bytes = Uint8Array.from(atob(png), it => it.charCodeAt())
  const picture = await createImageBitmap(new Blob([bytes]))
  const pen = new OffscreenCanvas(picture.width, picture.height).getContext("2d")
  pen.drawImage(picture, 0, 0)
  const linear = byte => byte <= 10 ? byte / 3294 : ((byte / 255 + 0.055) / 1.055) ** 2.4
  const light = ([r, g, b]) => 0.05 + 0.2126 * linear(r) + 0.7152 * linear(g) + 0.0722 * linear(b)
  const lights = ({ x, y, width, height }) => {
    const { data } = pen.getImageData(...[x, y, width, height].map(it => it * devicePixelRatio))
    return Float64Array.from({ length: data.length / 4 }, (_, i) => light(data.slice(4 * i, 4 * i + 3))).sort()
  }
  return [...document.querySelectorAll(selector)].flatMap(element => { %s })
}"""

# Each piece of text or icon that shows, with the contrast within it.
LABELS = """
  const labels = [], walker = document.createTreeWalker(element)
  for (let node; node = walker.nextNode();) {
    const name = node.nodeName == "svg" ? "an icon" : node.nodeName == "#text" && node.data.trim()
    if (!name || !node.parentElement.checkVisibility()) continue
    const range = new Range()
    range.selectNode(node)
    const found = lights(range.getClientRects()[0])
    labels.push([name, found.at(-1) / found[0]])
  }
  return labels"""

# How light a control is, just inside its left edge.
SHADE = """
  const { x, y } = element.getBoundingClientRect()
  return lights({ x: x + 6, y: y + 16, width: 1, height: 1 })[0]"""


class Light(PageTest):
    theme = "light"

    def setUp(self):
        super().setUp()
        self.emulate({"forced-colors": "active", "prefers-color-scheme": self.theme})
        self.open(1280, 1200, pixel_ratio=2)

    def measure(self, what, selector):
        self.run_script("() => document.getAnimations().forEach(it => it.finish())")
        return self.run_script(MEASURE % what, self.send("Page.captureScreenshot")["data"], selector)

    def expect_readable(self, selector):
        labels = self.measure(LABELS, selector)
        self.assertTrue(labels)
        self.assertEqual([label for label in labels if label[1] < 4.5], [])

    def expect_first_to_stand_out(self, shades):
        for other in shades[1:]:
            self.assertGreater(max(shades[0], other) / min(shades[0], other), 3)

    def test_the_current_night_can_be_read_and_stands_out(self):
        self.click(square("D2"))
        self.click("[aria-label=Nights]")
        self.assertEqual(self.text("#night-1 strong, #night-1 .title"), "1, Lights out")
        self.expect_readable("#night-1")
        self.expect_first_to_stand_out(self.measure(SHADE, "dialog li button"))

    def test_sound_can_be_read_and_shows_whether_it_is_on(self):
        shades = []
        for _ in ["on", "off"]:
            self.expect_readable("[aria-label=Sound]")
            shades += self.measure(SHADE, "[aria-label=Sound]")
            self.click("[aria-label=Sound]")
            self.hover("h1")
        self.expect_first_to_stand_out(shades)

    def test_the_current_kind_of_dealt_night_stands_out(self):
        self.click("[aria-label=Nights]")
        self.click("[aria-label='Play Calm']")
        self.wait_until(lambda: self.heading() == "Calm 1, 0 flops")
        self.expect_readable("body")
        self.click("[aria-label=Nights]")
        self.expect_readable("dialog")
        self.expect_first_to_stand_out(self.measure(SHADE, "dialog form"))

    def test_every_label_can_be_read_on_every_screen_and_under_the_pointer(self):
        for screen, presses, shown, pointed_at in [
            ("a new night", [], "body", ["[aria-label=Sound]", square("C1"), ".buttons > :last-child"]),
            ("a win", [square("D2")], "body", [".ending button"]),
            ("Nights", ["[aria-label=Nights]"], "dialog", ["#night-1", "#night-2"]),
            ("a loss", ["#night-8", square("B1")], "body", []),
            ("a night with no stars", ["[aria-label=Nights]"], "dialog", []),
            ("the help", ["[aria-label=Close]", "[aria-label='How to play']"], "dialog", []),
        ]:
            for selector in presses:
                self.click(selector)
            for selector in [None, *pointed_at]:
                with self.subTest(screen, pointed_at=selector):
                    if selector:
                        self.hover(selector)
                    self.expect_readable(shown)


class Dark(Light):
    theme = "dark"


unittest.main()
