#!/usr/bin/env python3
"""Tries saving against Chromium's real storage and its real Back, which a page test only imitates."""
import unittest

import harness
from harness import Chart, click, fill_storage, race, switch_unit, visit, wait_for


def setUpModule():
    global browser
    browser = harness.start()


IN_ALL = "document.querySelector('.amount:last-child')?.textContent"


class SavingTests(unittest.TestCase):
    def test_a_frozen_page_that_back_brings_out_shows_the_latest_work(self):
        chart = Chart()
        visit("/?round=5")
        chart.tap((7, 10))
        chart.tap((8, 4))
        race()
        browser.evaluate("history.back()")
        wait_for("window.isLeft && document.querySelector('.points')?.innerText == '100'")
        self.assertEqual(chart.levels()[::12], [12, 10, 4, 2, 0])

        browser.evaluate("history.forward()")
        wait_for("!window.isLeft")
        click("Start over")
        click("Forget it all")
        wait_for("!document.querySelector('.points')")
        browser.evaluate("history.back()")
        wait_for("window.isLeft && !document.querySelector('.sketched, .traced, .earned')")

    def test_a_frozen_page_that_back_brings_out_shows_the_latest_unit(self):
        Chart()
        visit("/?round=2&tower=1")
        switch_unit()
        browser.evaluate("history.back()")
        wait_for(f"window.isLeft && {IN_ALL} == '74,180 gal in all'")

    def test_every_tower_can_be_raced_and_kept_and_then_forgotten(self):
        chart = Chart()
        chart.press((6, 12))
        chart.drag_slowly([(9.9, 10.1)])
        chart.release((9.9, 10.1))
        race()
        count = browser.evaluate("""
            for (const round of 'drums funnel waist oddball rush busy hollow finale'.split(' '))
                for (let tower = 1; tower <= 999; tower++)
                    for (const kind of ['sketch', 'race'])
                        localStorage[`${kind}/${round}/${tower}`] = localStorage[`${kind}/rush/1`];
            Object.keys(localStorage).filter(key => key.startsWith('race/')).length""")
        self.assertEqual(count, 7992)

        visit("/?round=8&tower=999")
        click("Play again")
        wait_for("!location.search.endsWith('=999') && document.querySelector('.points')")
        click("Start over")
        click("Forget it all")
        wait_for("Object.keys(localStorage).every(key => !/^(sketch|race)/.test(key))")

    def test_play_goes_on_when_the_storage_is_really_full(self):
        chart = Chart()
        fill_storage()
        chart.tap((7, 10))
        chart.tap((8, 4))
        race()
        wait_for("document.querySelector('.points')?.innerText == '100'")
        wait_for("document.querySelector('.save-notice')")
        switch_unit()
        wait_for(f"{IN_ALL} == '74,180 gal in all'")


if __name__ == "__main__":
    unittest.main()
