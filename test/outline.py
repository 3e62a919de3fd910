#!/usr/bin/env python3
"""Looks at the pixels of the real tower's dashed outline, which a page test can't."""
import json
import unittest

import harness
from harness import Chart


def setUpModule():
    global browser
    browser = harness.start()


# Whether the picture is the real tower's blue, at each unit of length along the outline.
READ_OUTLINE = """async picture => {
    const bytes = Uint8Array.from(atob(picture), letter => letter.charCodeAt(0));
    const bitmap = await createImageBitmap(new Blob([bytes]));
    const canvas = new OffscreenCanvas(bitmap.width, bitmap.height).getContext('2d');
    canvas.drawImage(bitmap, 0, 0);
    const outline = document.querySelector('.outline');
    return Array.from({length: outline.getTotalLength()}, (_, along) => {
        const {x, y} = outline.getPointAtLength(along).matrixTransform(outline.getScreenCTM());
        const [red, green, blue] = canvas.getImageData(x, y, 1, 1).data;
        return Math.hypot(red - 27, green - 134, blue - 209) < 50;
    });
}"""


class OutlineTests(unittest.TestCase):
    def assert_dashed_all_round(self, address):
        chart = Chart(address)
        chart.press((8, 6))
        chart.release((8, 6))
        for _ in ["Race!", "Skip"]:
            browser.evaluate("document.querySelector('.race').click()")
            chart.levels()
        picture = browser.call("Page.captureScreenshot")["data"]
        is_blue = browser.evaluate(f"({READ_OUTLINE})({json.dumps(picture)})")

        # A dash and its gap are 11 long, so each of these stretches has four of both.
        self.assertGreater(len(is_blue), 800)
        for start in range(len(is_blue) - 44):
            self.assertTrue(12 <= sum(is_blue[start : start + 44]) <= 36, f"{start} along")

    def test_the_barrel_is_dashed_on_its_upright_sides(self):
        self.assert_dashed_all_round("/?round=5&tower=1")

    def test_towers_of_every_round_are_dashed_all_round(self):
        for round_number in range(1, 9):
            for tower in [2, 494, 999]:
                with self.subTest(round=round_number, tower=tower):
                    self.assert_dashed_all_round(f"/?round={round_number}&tower={tower}")

    def test_made_towers_are_dashed_all_round(self):
        for query in [
            "wall=3,3,3,3,3,3,3",
            "wall=2,2,2,2,2,2,2&rush=7:00-7:20x5",
            "wall=1,1,1,1,1,1,1&shaft=0.7,0.7&rush=6:00-8:00x5",
            "wall=4,4,4,4,4,4,4&rush=9:40-10:00x5",
            "wall=4,1,4,1,4,1,4&curved=1",
        ]:
            with self.subTest(query=query):
                self.assert_dashed_all_round(f"/?{query}")


if __name__ == "__main__":
    unittest.main()
