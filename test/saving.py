#!/usr/bin/env python3
"""Tries saving against Chromium's real storage and its real Back, which a page test only imitates."""
import unittest

import harness
from harness import (
    TRUE_TAPS, back, click, fill_storage, open_tower, race, start_over, switch_unit, tap_and_race, visit,
    wait_for,
)


def setUpModule():
    global browser
    browser = harness.start()


IN_ALL = "document.querySelector('.amount:last-child')?.textContent"


class SavingTests(unittest.TestCase):
    def test_a_frozen_page_that_back_brings_out_shows_the_latest_work(self):
        chart = open_tower()
        visit("/?round=5")
        tap_and_race(TRUE_TAPS)
        back()
        wait_for("window.isLeft && document.querySelector('.points')?.innerText == '100'")
        self.assertEqual(chart.levels()[::12], [12, 10, 4, 2, 0])

        browser.evaluate("history.forward()")
        wait_for("!window.isLeft")
        start_over()
        wait_for("!document.querySelector('.points')")
        back()
        wait_for("window.isLeft && !document.querySelector('.sketched, .traced, .earned')")

    def test_a_frozen_page_that_back_brings_out_shows_the_latest_unit(self):
        open_tower()
        visit("/?round=2&tower=1")
        switch_unit()
        back()
        wait_for(f"window.isLeft && {IN_ALL} == '74,180 gal in all'")

    def test_every_tower_can_be_raced_and_kept_and_then_forgotten(self):
        chart = open_tower()
        chart.press((6, 12))
        chart.drag_slowly([(9.9, 10.1)])
        chart.release((9.9, 10.1))
        race()
        count = browser.evaluate("""
            for (const round of 'drums funnel waist oddball rush busy hollow finale'.split(' '))
                for (let tower = 1; tower <= 999; tower++)
                    for (const kind of ['sketch', 'race'])
                        localStorage[`${kind}/${round}/${tower}`] = localStorage[`${kind}/rush/1`];
            Object.keys(localStorage).filter(key => key.startsWith('race/')).length""")
        self.assertEqual(count, 7992)

        visit("/?round=8&tower=999")
        click("Play again")
        wait_for("!location.search.endsWith('=999') && document.querySelector('.points')")
        start_over()
        wait_for("Object.keys(localStorage).every(key => !/^(sketch|race)/.test(key))")

    def test_play_goes_on_when_the_storage_is_really_full(self):
        open_tower()
        fill_storage()
        tap_and_race(TRUE_TAPS)
        wait_for("document.querySelector('.points')?.innerText == '100'")
        wait_for("document.querySelector('.save-notice')")
        switch_unit()
        wait_for(f"{IN_ALL} == '74,180 gal in all'")


if __name__ == "__main__":
    unittest.main()
