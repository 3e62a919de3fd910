#!/usr/bin/env python3
"""Looks at the stars' pixels with forced colors on, which a page test can't do."""
import itertools
import json
import unittest

import harness
from harness import BARREL, TRUE_TAPS, open_tower, read_pixels, tap_and_race, visit, wait_for


def setUpModule():
    global browser
    browser = harness.start()
    browser.call("Emulation.setDeviceMetricsOverride", width=1280, height=900, deviceScaleFactor=3, mobile=False)


# How each row of stars looks. Ink is what stands well out from the corner of a star's box, and a
# solid star has some at its center.
READ_STARS = """canvas => {
    const look = star => {
        const box = star.getBoundingClientRect();
        const edges = [box.x, box.y + box.height * 0.1, box.width, box.height * 0.8];
        const {data, width, height} = canvas.getImageData(...edges.map(it => it * devicePixelRatio));
        const brightness = at => 0.3 * data[4 * at] + 0.6 * data[4 * at + 1] + 0.1 * data[4 * at + 2];
        const is_ink = at => Math.abs(brightness(at) - brightness(1)) > 100;
        const ink = [...Array(width * height).keys()].filter(is_ink);
        if (ink.length < width * height / 20) return '?';
        const mean = of => Math.round(ink.reduce((sum, at) => sum + of(at), 0) / ink.length);
        return is_ink(mean(at => Math.floor(at / width)) * width + mean(at => at % width)) ? '★' : '☆';
    };
    return [...document.querySelectorAll('.stars')].map(row => [...row.children].map(look).join(''));
}"""


def force_colors(theme):
    features = {"forced-colors": "active", "prefers-color-scheme": theme}
    browser.call("Emulation.setEmulatedMedia", features=[{"name": n, "value": v} for n, v in features.items()])


def race_the_barrel(taps):
    open_tower()
    tap_and_race(taps)


def choose_tab(number):
    tab = f"document.querySelector('[role=tab]:nth-child({number})')"
    browser.evaluate(f"{tab}.click()")
    wait_for(f"{tab}.ariaSelected == 'true'")


def stars():
    """Each tab's, and then the score's if there's one."""
    browser.evaluate("document.getAnimations().forEach(it => it.cancel())")
    return read_pixels(READ_STARS)


class ContrastTests(unittest.TestCase):
    def test_39_points_show_no_solid_star(self):
        force_colors("light")
        race_the_barrel([(8, 6)])
        self.assertEqual(stars(), ["☆☆☆"] * 9)

    def test_100_points_show_solid_stars_for_their_own_round_alone(self):
        force_colors("light")
        race_the_barrel(TRUE_TAPS)
        tabs = ["☆☆☆"] * 4 + ["★★★"] + ["☆☆☆"] * 3
        self.assertEqual(stars(), tabs + ["★★★"])
        choose_tab(1)
        self.assertEqual(stars(), tabs)

    def test_just_the_earned_stars_are_solid_for_any_score_on_any_tab_in_either_theme(self):
        rounds = "drums funnel waist oddball rush busy hollow finale".split()
        races = [[(8, 6)], [(8, 4)], [(7, 10), (8, 5)], TRUE_TAPS]
        for theme, (count, taps) in itertools.product(["light", "dark"], enumerate(races)):
            with self.subTest(theme=theme, count=count):
                force_colors(theme)
                race_the_barrel(taps)

                # The barrel's round keeps its count, and the others get each count in turn.
                counts = [(count + i) % 4 for i in range(8)]
                best = {name: [0, 50, 65, 80][n] for name, n in zip(rounds, counts)}
                browser.evaluate(f"localStorage.progress = JSON.stringify({json.dumps({'best': best})})")
                visit(BARREL)
                tabs = ["★" * n + "☆" * (3 - n) for n in counts]
                self.assertEqual(stars(), tabs + [tabs[4]])
                for other in [2, 9]:
                    choose_tab(other)
                    self.assertEqual(stars(), tabs)


if __name__ == "__main__":
    unittest.main()
