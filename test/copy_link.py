#!/usr/bin/env python3
"""Tries Copy link in a browser that refuses the clipboard, which a page test's never does."""
import unittest

import harness
from harness import BARREL, click, visit, wait_for


def setUpModule():
    global browser
    browser = harness.start()


def copy_with_the_clipboard_refused():
    """Returns what the page then says."""
    for is_unsanitized in [False, True]:
        permission = {"name": "clipboard-write", "allowWithoutSanitization": is_unsanitized}
        browser.call("Browser.setPermission", permission=permission, setting="denied")
    click("Copy link")
    message = "document.body.innerText.split('\\n').find(line => /copy it|Copied/.test(line))"
    wait_for(message)
    return browser.evaluate(message)


class CopyLinkTests(unittest.TestCase):
    def test_a_tower_points_to_its_address(self):
        visit(BARREL)
        self.assertEqual(
            copy_with_the_clipboard_refused(),
            "This browser wouldn't copy it. The page's address is the link.",
        )

    def test_the_workshop_points_to_play_it(self):
        visit("/?workshop")
        self.assertEqual(
            copy_with_the_clipboard_refused(),
            "This browser wouldn't copy it. Press Play it, and the page's address is the link.",
        )


if __name__ == "__main__":
    unittest.main()
