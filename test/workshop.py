#!/usr/bin/env python3
"""Tries the workshop on the built page in Chromium, in ways that a page test can't."""
import math
import time
import unittest

import harness
from harness import Chart


def setUpModule():
    global browser
    browser = harness.start()


def wait_for(code):
    deadline = time.monotonic() + 20
    while not (value := browser.evaluate(code)):
        assert time.monotonic() < deadline, f"{code} never came true"
        time.sleep(0.02)
    return value


def visit_workshop(address="/?workshop"):
    browser.evaluate("window.isLeft = true")
    browser.call("Page.navigate", url=harness.site + address)
    wait_for("!window.isLeft && !!document.querySelector('.handle')")


WAIST = """document.querySelector('[aria-label="Wall at 6 m"]')"""


def waist():
    return browser.evaluate(f"new Promise(requestAnimationFrame).then(() => {WAIST}.textContent)")


class Handle:
    """The handle at 6 m. A distance is in meters from where it was found."""

    def __init__(self):
        box = browser.evaluate(f"{WAIST}.querySelector('rect').getBoundingClientRect().toJSON()")
        self.meter = box["width"] / 2
        self.x, self.y = box["x"] + self.meter, box["y"] + self.meter

    def mouse(self, action, distance, is_held=True):
        browser.call(
            "Input.dispatchMouseEvent",
            type=f"mouse{action}",
            x=self.x + distance * self.meter,
            y=self.y,
            button="none" if action == "Moved" and not is_held else "left",
            buttons=1 if is_held else 0,
        )


class WorkshopTests(unittest.TestCase):
    def setUp(self):
        Chart()  # This clears what's saved.
        visit_workshop()

    def test_a_drag_goes_on_outside_the_picture(self):
        handle = Handle()
        handle.mouse("Pressed", 0)
        handle.mouse("Moved", 12)
        self.assertEqual(waist(), "4.0")
        handle.mouse("Released", -1, is_held=False)
        self.assertEqual(waist(), "2.0")

    def test_a_drag_whose_release_is_lost_ends_where_it_was_last_held(self):
        handle = Handle()
        handle.mouse("Pressed", 0)
        handle.mouse("Moved", -1)
        for distance in [-1.5, 0.5]:
            handle.mouse("Moved", distance, is_held=False)
        self.assertEqual(waist(), "2.0")

    def test_a_frozen_page_that_back_brings_out_shows_the_latest_draft(self):
        visit_workshop("/?workshop&from=mail")
        handle = Handle()
        handle.mouse("Pressed", 0)
        handle.mouse("Released", -2, is_held=False)
        browser.evaluate("history.back()")
        wait_for(f"window.isLeft && {WAIST}.textContent == '1.0'")

    def test_a_rate_that_is_all_but_halfway_rounds_the_right_way(self):
        """The sums behind it are larger than JavaScript's own numbers can hold exactly."""
        for wall in [(3.3, 3.3, 2.9, 1.7, 2.9, 2.8, 2.4), (3.3, 2.4, 1.7, 3.9, 3.5, 1.8, 3.4)]:
            squares = sum(a * b + 13 / 35 * (a - b) ** 2 for a, b in zip(wall, wall[1:]))
            rate = math.pi * squares * 2000 / 240
            self.assertAlmostEqual(rate % 1, 0.5, places=5)
            Chart(f"/?wall={','.join(map(str, wall))}&curved=1")
            shown = browser.evaluate("document.querySelector('.rate').textContent")
            self.assertEqual(shown, f"The town draws {round(rate):,} L/min")


if __name__ == "__main__":
    unittest.main()
