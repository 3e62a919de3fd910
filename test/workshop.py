#!/usr/bin/env python3
"""Tries the workshop on the built page in Chromium, in ways that a page test can't."""
import math
import unittest

import harness
from harness import Surface, back, box_of, read_at_next_frame, visit, visit_with_nothing_saved, wait_for


def setUpModule():
    global browser
    browser = harness.start()


WAIST = '[aria-label="Wall at 6 m"]'
WAIST_TEXT = f"document.querySelector('{WAIST}').textContent"


def waist():
    return read_at_next_frame(WAIST_TEXT)


class Handle(Surface):
    """The handle at 6 m. A point is a distance in meters from where it was found."""

    def __init__(self):
        self.box = box_of(f"{WAIST} rect")

    def pixel_of(self, distance):
        meter = self.box["width"] / 2
        return self.box["x"] + (1 + distance) * meter, self.box["y"] + meter


class WorkshopTests(unittest.TestCase):
    def setUp(self):
        visit_with_nothing_saved("/?workshop")

    def test_a_drag_goes_on_outside_the_picture(self):
        handle = Handle()
        handle.press(0)
        handle.drag_slowly([12])
        self.assertEqual(waist(), "4.0")
        handle.release(-1)
        self.assertEqual(waist(), "2.0")

    def test_a_drag_whose_release_is_lost_ends_where_it_was_last_held(self):
        handle = Handle()
        handle.press(0)
        handle.drag_slowly([-1])
        handle.hover([-1.5, 0.5])
        self.assertEqual(waist(), "2.0")

    def test_a_frozen_page_that_back_brings_out_shows_the_latest_draft(self):
        visit("/?workshop&from=mail")
        handle = Handle()
        handle.press(0)
        handle.release(-2)
        back()
        wait_for(f"window.isLeft && {WAIST_TEXT} == '1.0'")

    def test_a_rate_that_is_all_but_halfway_rounds_the_right_way(self):
        """The sums behind it are larger than JavaScript's own numbers can hold exactly."""
        for wall in [(3.3, 3.3, 2.9, 1.7, 2.9, 2.8, 2.4), (3.3, 2.4, 1.7, 3.9, 3.5, 1.8, 3.4)]:
            squares = sum(a * b + 13 / 35 * (a - b) ** 2 for a, b in zip(wall, wall[1:]))
            rate = math.pi * squares * 2000 / 240
            self.assertAlmostEqual(rate % 1, 0.5, places=5)
            visit(f"/?wall={','.join(map(str, wall))}&curved=1")
            shown = browser.evaluate("document.querySelector('.rate').textContent")
            self.assertEqual(shown, f"The town draws {round(rate):,} L/min")


if __name__ == "__main__":
    unittest.main()
