#!/usr/bin/env python3
"""Draws on the built page in Chromium, in ways that a page test can't.

A page test waits for the page after each move of the pointer. A real mouse doesn't, and nor is its
button's release always reported.
"""
import fcntl
import functools
import http.server
import json
import os
import random
import shutil
import signal
import subprocess
import tempfile
import threading
import time
import unittest


class QuietHandler(http.server.SimpleHTTPRequestHandler):
    def log_message(self, *_):
        pass


class Chromium:
    """One tab, driven by the DevTools protocol over a pair of pipes."""

    def __init__(self):
        self.profile = tempfile.mkdtemp()
        (their_input, self.requests), (self.replies, their_output) = os.pipe(), os.pipe()
        their_ends = [fcntl.fcntl(end, fcntl.F_DUPFD, 5) for end in (their_input, their_output)]
        os.close(their_output)
        program = os.environ.get("CHROME") or os.environ.get("CHROME_PATH") or "chromium"
        flags = ["--headless", "--remote-debugging-pipe", "--disable-background-networking"]
        if os.getuid() == 0:
            flags.append("--no-sandbox")  # Chromium won't start as root without this.
        self.process = subprocess.Popen(
            [program, *flags, "--window-size=1280,900", f"--user-data-dir={self.profile}"],
            preexec_fn=lambda: [os.dup2(end, 3 + i) for i, end in enumerate(their_ends)],
            close_fds=False,
            stderr=subprocess.DEVNULL,
        )
        for end in their_ends:
            os.close(end)
        self.count, self.unread, self.session = 0, b"", {}
        target = self.call("Target.createTarget", url="about:blank")["targetId"]
        self.session = self.call("Target.attachToTarget", targetId=target, flatten=True)

    def send(self, method, **params):
        self.count += 1
        request = {"id": self.count, "method": method, "params": params, **self.session}
        os.write(self.requests, json.dumps(request).encode() + b"\0")

    def call(self, method, **params):
        self.send(method, **params)
        while True:
            while b"\0" not in self.unread:
                more = os.read(self.replies, 1 << 16)
                assert more, "Chromium has gone"
                self.unread += more
            message, self.unread = self.unread.split(b"\0", 1)
            reply = json.loads(message)
            if reply.get("id") == self.count:
                assert "error" not in reply, reply
                return reply["result"]

    def evaluate(self, code):
        answer = self.call("Runtime.evaluate", expression=code, returnByValue=True, awaitPromise=True)
        return answer["result"].get("value")

    def close(self):
        self.session = {}
        self.send("Browser.close")
        self.process.wait()
        shutil.rmtree(self.profile, ignore_errors=True)


def setUpModule():
    global browser, address
    signal.alarm(300)
    browser = Chromium()
    unittest.addModuleCleanup(browser.close)
    handler = functools.partial(QuietHandler, directory=os.environ["SITE"])
    server = http.server.ThreadingHTTPServer(("127.0.0.1", 0), handler)
    threading.Thread(target=server.serve_forever, daemon=True).start()
    address = f"http://127.0.0.1:{server.server_port}/?round=5&tower=1"


class Chart:
    """The chart of a page that has just been opened. A corner is an hour and a level in meters."""

    def __init__(self):
        browser.evaluate("document.querySelector('.chart')?.remove()")
        browser.call("Page.navigate", url=address)
        measure = "document.querySelector('.chart')?.getBoundingClientRect().toJSON()"
        while not (box := browser.evaluate(measure)):
            time.sleep(0.02)
        self.box = box

    def mouse(self, action, corner, deliver, is_held=True):
        hour, meters = corner
        scale = self.box["width"] / 640
        deliver(
            "Input.dispatchMouseEvent",
            type=f"mouse{action}",
            x=self.box["x"] + (44 + (hour - 6) * 144) * scale,
            y=self.box["y"] + (440 - meters * 32) * scale,
            button="none" if action == "Moved" and not is_held else "left",
            buttons=1 if is_held else 0,
        )

    def press(self, corner):
        self.mouse("Pressed", corner, browser.call)

    def release(self, corner):
        self.mouse("Released", corner, browser.call, is_held=False)

    def hover(self, corners):
        for corner in corners:
            self.mouse("Moved", corner, browser.call, is_held=False)

    def drag_slowly(self, corners):
        for corner in corners:
            self.mouse("Moved", corner, browser.call)

    def drag_quickly(self, corners):
        """The page is kept busy, so the browser gathers these moves into one or two events."""
        browser.send("Runtime.evaluate", expression="for (t = Date.now(); Date.now() < t + 100; );")
        for corner in corners[:-1]:
            self.mouse("Moved", corner, browser.send)
        self.drag_slowly(corners[-1:])

    def levels(self):
        """The sketch's level at every five minutes, to a tenth of a meter."""
        points = browser.evaluate("""new Promise(requestAnimationFrame).then(() =>
            document.querySelector('.sketched')?.getAttribute('points'))""")
        return [round((440 - float(point.split(",")[1])) / 32, 1) for point in points.split()]


def random_stroke(rng):
    """From 6:00 to 9:40, with a corner at every twenty minutes."""
    levels = [12] + [rng.randrange(1, 24) / 2 for _ in range(11)]
    return [(6 + i / 3, meters) for i, meters in enumerate(levels)]


class PointerTests(unittest.TestCase):
    def test_a_quick_stroke_keeps_its_bends(self):
        chart = Chart()
        chart.press((6, 12))
        chart.drag_quickly([(6.5, 11), (7, 10), (7.5, 7), (8, 4), (9, 2), (10, 0)])
        chart.release((10, 0))
        self.assertEqual(chart.levels()[::12], [12, 10, 4, 2, 0])

    def test_a_browser_that_lists_no_gathered_moves_can_still_draw(self):
        chart = Chart()
        browser.evaluate("delete PointerEvent.prototype.getCoalescedEvents")
        chart.press((6, 12))
        chart.drag_slowly([(7, 10), (8, 4)])
        chart.release((8, 4))
        self.assertEqual(chart.levels()[::12], [12, 10, 4, 2, 0])

    def test_a_stroke_passes_through_its_corners_however_they_are_reported(self):
        for seed in range(12):
            with self.subTest(seed=seed):
                rng, chart = random.Random(seed), Chart()
                corners = random_stroke(rng)
                chart.press(corners[0])

                # The last corner may be reported only by the button's release.
                unsent = corners[1:] if rng.random() < 0.5 else corners[1:-1]
                while unsent:
                    count = rng.randint(1, len(unsent))
                    rng.choice([chart.drag_slowly, chart.drag_quickly])(unsent[:count])
                    unsent = unsent[count:]
                chart.release(corners[-1])
                self.assertEqual(chart.levels()[:48:4], [meters for _, meters in corners])

    def test_a_click_whose_release_goes_to_a_menu_leaves_just_its_point(self):
        chart = Chart()
        chart.press((8, 4))
        chart.hover([(8.5, 11), (9.5, 11)])
        self.assertEqual(chart.levels()[::12], [12, 8, 4, 2, 0])

    def test_a_lost_release_changes_neither_its_stroke_nor_the_next(self):
        def sketch(seed, is_release_heard):
            rng, chart = random.Random(seed), Chart()
            for _ in range(2):
                corners = random_stroke(rng)[rng.randrange(1, 11) :][: rng.randint(1, 6)]
                chart.hover(corners[:1])
                chart.press(corners[0])
                chart.drag_slowly(corners[1:])
                if is_release_heard:
                    chart.release(corners[-1])
                chart.hover(rng.sample(random_stroke(rng), 3))
            return chart.levels()

        for seed in range(6):
            with self.subTest(seed=seed):
                self.assertEqual(sketch(seed, False), sketch(seed, True))


if __name__ == "__main__":
    unittest.main()
