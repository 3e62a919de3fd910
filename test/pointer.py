#!/usr/bin/env python3
"""Draws on the built page in Chromium, in ways that a page test can't.

A page test waits for the page after each move of the pointer. A real mouse doesn't, and nor is its
button's release always reported.
"""
import random
import unittest

import harness
from harness import open_tower


def setUpModule():
    global browser
    browser = harness.start()


def random_stroke(rng):
    """From 6:00 to 9:40, with a corner at every twenty minutes."""
    levels = [12] + [rng.randrange(1, 24) / 2 for _ in range(11)]
    return [(6 + i / 3, meters) for i, meters in enumerate(levels)]


class PointerTests(unittest.TestCase):
    def test_a_quick_stroke_keeps_its_bends(self):
        chart = open_tower()
        chart.press((6, 12))
        chart.drag_quickly([(6.5, 11), (7, 10), (7.5, 7), (8, 4), (9, 2), (10, 0)])
        chart.release((10, 0))
        self.assertEqual(chart.levels()[::12], [12, 10, 4, 2, 0])

    def test_a_browser_that_lists_no_gathered_moves_can_still_draw(self):
        chart = open_tower()
        browser.evaluate("delete PointerEvent.prototype.getCoalescedEvents")
        chart.press((6, 12))
        chart.drag_slowly([(7, 10), (8, 4)])
        chart.release((8, 4))
        self.assertEqual(chart.levels()[::12], [12, 10, 4, 2, 0])

    def test_a_stroke_passes_through_its_corners_however_they_are_reported(self):
        for seed in range(12):
            with self.subTest(seed=seed):
                rng, chart = random.Random(seed), open_tower()
                corners = random_stroke(rng)
                chart.press(corners[0])

                # The last corner may be reported only by the button's release.
                unsent = corners[1:] if rng.random() < 0.5 else corners[1:-1]
                while unsent:
                    count = rng.randint(1, len(unsent))
                    rng.choice([chart.drag_slowly, chart.drag_quickly])(unsent[:count])
                    unsent = unsent[count:]
                chart.release(corners[-1])
                self.assertEqual(chart.levels()[:48:4], [meters for _, meters in corners])

    def test_a_click_whose_release_goes_to_a_menu_leaves_just_its_point(self):
        chart = open_tower()
        chart.press((8, 4))
        chart.hover([(8.5, 11), (9.5, 11)])
        self.assertEqual(chart.levels()[::12], [12, 8, 4, 2, 0])

    def test_a_stroke_ends_when_the_window_loses_the_focus(self):
        chart = open_tower()
        chart.press((6, 12))
        chart.drag_slowly([(8, 4)])
        browser.evaluate("window.dispatchEvent(new Event('blur'))")
        chart.drag_slowly([(9, 9)])
        chart.release((9, 9))
        self.assertEqual(chart.levels()[::12], [12, 8, 4, 2, 0])

    def test_a_lost_release_changes_neither_its_stroke_nor_the_next(self):
        def sketch(seed, is_release_heard):
            rng, chart = random.Random(seed), open_tower()
            for _ in range(2):
                corners = random_stroke(rng)[rng.randrange(1, 11) :][: rng.randint(1, 6)]
                chart.hover(corners[:1])
                chart.press(corners[0])
                chart.drag_slowly(corners[1:])
                if is_release_heard:
                    chart.release(corners[-1])
                chart.hover(rng.sample(random_stroke(rng), 3))
            return chart.levels()

        for seed in range(6):
            with self.subTest(seed=seed):
                self.assertEqual(sketch(seed, False), sketch(seed, True))


if __name__ == "__main__":
    unittest.main()
