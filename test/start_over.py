#!/usr/bin/env python3
"""Tries Start over in two real windows, with storage that's really full and pages that are frozen."""
import itertools
import unittest

import harness
from harness import (
    BARREL, TRUE_TAPS, back, fill_storage, make_room, open_tower, start_over, switch_unit, tap_and_race,
    visit, wait_for, wait_for_room,
)

MADE_BARREL = "/?wall=3,3,3,3,3,3,3&rush=7:00-8:00x3"
IS_BLANK = "document.querySelector('.chart') && !document.querySelector('.sketched, .traced, .earned')"
SAVED_WORK = """Object.keys(localStorage).filter(key =>
    /^(sketch|race)/.test(key) || key == 'progress' && localStorage[key].includes('rush'))"""


def setUpModule():
    global browser, first, second
    browser = harness.start()
    first, second = browser.session, browser.open_window()


def leave(how):
    if how == "frozen":
        browser.call("Page.setWebLifecycleState", state="frozen")
    if how == "behind Back":
        visit("/?round=2&tower=1")


def come_back(how):
    if how == "frozen":
        browser.call("Page.setWebLifecycleState", state="active")
    if how == "behind Back":
        back()
        wait_for("!location.search.includes('round=2')")


class StartOverTests(unittest.TestCase):
    def assert_forgotten(self, address, how, is_full_from_the_start, has_room_again):
        browser.session = second
        browser.call("Page.navigate", url="about:blank")
        browser.session = first
        open_tower()
        if is_full_from_the_start:
            browser.evaluate("localStorage.clear()")
        fill_storage()

        browser.session = second
        visit(address)
        tap_and_race(TRUE_TAPS)
        wait_for("document.querySelector('.earned') && document.querySelector('.save-notice')")
        leave(how)

        browser.session = first
        if has_room_again:
            make_room()
        start_over()
        make_room()

        # A switch of units saves whatever else is waiting.
        browser.session = second
        come_back(how)
        wait_for(IS_BLANK)
        wait_for_room()
        switch_unit()
        wait_for("localStorage.unit == 'gallons'")
        self.assertEqual(browser.evaluate(SAVED_WORK), [])

    def test_a_window_forgets_its_work_wherever_it_was_and_whenever_the_storage_was_full(self):
        ways = ["open", "frozen", "behind Back"]
        for case in itertools.product([BARREL, MADE_BARREL], ways, [False, True], [False, True]):
            with self.subTest(case):
                self.assert_forgotten(*case)

    def test_a_message_may_come_before_the_erasing(self):
        browser.session = first
        open_tower()
        tap_and_race([(8, 6)])
        browser.session = second
        visit(BARREL)
        wait_for("document.querySelector('.traced')")
        browser.evaluate("(window.spy = new BroadcastChannel('restarts')).onmessage = () => window.isHeard = true")
        browser.session = first
        browser.evaluate("new BroadcastChannel('restarts').postMessage(null)")
        browser.session = second
        wait_for("window.isHeard")
        browser.session = first
        browser.evaluate(f"{SAVED_WORK}.forEach(key => delete localStorage[key])")
        browser.session = second
        wait_for(IS_BLANK)


if __name__ == "__main__":
    unittest.main()
