#!/usr/bin/env python3
"""Looks at the pixels of the real tower's dashed outline, which a page test can't."""
import unittest

import harness
from harness import BARREL, open_tower, read_pixels, tap_and_race


def setUpModule():
    harness.start()


# Whether the picture is the real tower's blue, at each unit of length along the outline.
READ_OUTLINE = """canvas => {
    const outline = document.querySelector('.outline');
    return Array.from({length: outline.getTotalLength()}, (_, along) => {
        const {x, y} = outline.getPointAtLength(along).matrixTransform(outline.getScreenCTM());
        const [red, green, blue] = canvas.getImageData(x, y, 1, 1).data;
        return Math.hypot(red - 27, green - 134, blue - 209) < 50;
    });
}"""


class OutlineTests(unittest.TestCase):
    def assert_dashed_all_round(self, address):
        open_tower(address)
        tap_and_race([(8, 6)])
        is_blue = read_pixels(READ_OUTLINE)

        # A dash and its gap are 11 long, so each of these stretches has four of both.
        self.assertGreater(len(is_blue), 800)
        for start in range(len(is_blue) - 44):
            self.assertTrue(12 <= sum(is_blue[start : start + 44]) <= 36, f"{start} along")

    def test_the_barrel_is_dashed_on_its_upright_sides(self):
        self.assert_dashed_all_round(BARREL)

    def test_towers_of_every_round_are_dashed_all_round(self):
        for round_number in range(1, 9):
            for tower in [2, 494, 999]:
                with self.subTest(round=round_number, tower=tower):
                    self.assert_dashed_all_round(f"/?round={round_number}&tower={tower}")

    def test_made_towers_are_dashed_all_round(self):
        for query in [
            "wall=3,3,3,3,3,3,3",
            "wall=2,2,2,2,2,2,2&rush=7:00-7:20x5",
            "wall=1,1,1,1,1,1,1&shaft=0.7,0.7&rush=6:00-8:00x5",
            "wall=4,4,4,4,4,4,4&rush=9:40-10:00x5",
            "wall=4,1,4,1,4,1,4&curved=1",
        ]:
            with self.subTest(query=query):
                self.assert_dashed_all_round(f"/?{query}")


if __name__ == "__main__":
    unittest.main()
