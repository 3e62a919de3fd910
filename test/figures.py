#!/usr/bin/env python3
"""Measures the text in Numbers, where a page test can only measure the cells."""
import itertools
import unittest

import harness
from harness import BARREL, click, open_tower, read_at_next_frame, switch_unit, tap_and_race, wait_for


def setUpModule():
    global browser
    browser = harness.start()


# For each cell of each row: where its text lies, and the room that its cell and the dialog leave.
MEASURE_ROWS = """
    [...document.querySelectorAll('dialog tr')].map(row => [...row.cells].map(cell => {
        const range = document.createRange();
        range.selectNodeContents(cell);
        const {left, right} = range.getBoundingClientRect();
        const frames = [cell, cell.closest('.data-table'), cell.closest('dialog')];
        const start = frame => frame.getBoundingClientRect().left + frame.clientLeft;
        return {
            text: cell.innerText, left, right,
            lines: new Set([...range.getClientRects()].map(box => box.top)).size,
            size: parseFloat(getComputedStyle(cell).fontSize),
            from: Math.max(0, ...frames.map(start)),
            until: Math.min(innerWidth, ...frames.map(frame => start(frame) + frame.clientWidth)),
        };
    }))"""

# The smallest tower, the barrel, and the largest, whose amounts have six digits in gallons too.
ADDRESSES = [
    "/?wall=1,1,1,1,1,1,1&shaft=0.7,0.7",
    BARREL,
    "/?wall=4,4,4,4,4,4,4&rush=9:40-10:00x5",
]

# In the low windows, the dialog loses some width to a scroll bar.
WINDOWS = [(320, 480), (320, 800), (340, 600), (360, 740), (390, 800), (430, 500), (768, 1024), (1280, 900)]


def set_device(width, height, is_touch):
    browser.call("Emulation.setTouchEmulationEnabled", enabled=is_touch)
    browser.call(
        "Emulation.setDeviceMetricsOverride", width=width, height=height, deviceScaleFactor=1, mobile=is_touch
    )
    wait_for(f"innerWidth == {width} && matchMedia('(pointer: coarse)').matches == {int(is_touch)}")


class FiguresTests(unittest.TestCase):
    def assert_legible(self):
        headings, *rows = read_at_next_frame(MEASURE_ROWS)
        self.assertEqual(len(rows), 13)
        for row in [headings, *rows]:
            for cell in row:
                self.assertTrue(cell["from"] <= cell["left"] < cell["right"] <= cell["until"], cell)
                self.assertTrue(cell["lines"] == 1 or row is headings, cell)
                self.assertGreaterEqual(cell["size"], 11 if row is headings else 12, cell)

            # A gap of half the text's size is about two spaces.
            for before, after in zip(row, row[1:]):
                self.assertGreaterEqual(after["left"] - before["right"], after["size"] / 2, after)

    def test_every_figure_is_whole_on_one_line_and_clear_of_its_neighbors(self):
        for address, unit in itertools.product(ADDRESSES, ["liters", "gallons"]):
            set_device(1280, 900, False)
            open_tower(address)
            tap_and_race([(8, 6)])
            if unit == "gallons":
                switch_unit()
            click("Numbers")
            wait_for("document.querySelector('tbody tr') && !document.querySelector('dialog').getAnimations().length")
            for window, is_touch in itertools.product(WINDOWS, [False, True]):
                with self.subTest(address=address, unit=unit, window=window, is_touch=is_touch):
                    set_device(*window, is_touch)
                    self.assert_legible()


if __name__ == "__main__":
    unittest.main()
