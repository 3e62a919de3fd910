"""What the scripts share: the built site, and a real Chromium to open it in."""
import fcntl
import functools
import http.server
import json
import os
import shutil
import signal
import subprocess
import tempfile
import threading
import time
import unittest


class QuietHandler(http.server.SimpleHTTPRequestHandler):
    def log_message(self, *_):
        pass


class Chromium:
    """One tab at a time, driven by the DevTools protocol over a pair of pipes."""

    def __init__(self):
        self.profile = tempfile.mkdtemp()
        (their_input, self.requests), (self.replies, their_output) = os.pipe(), os.pipe()
        their_ends = [fcntl.fcntl(end, fcntl.F_DUPFD, 5) for end in (their_input, their_output)]
        os.close(their_output)
        program = os.environ.get("CHROME") or os.environ.get("CHROME_PATH") or "chromium"
        flags = ["--headless", "--remote-debugging-pipe", "--disable-background-networking"]
        if os.getuid() == 0:
            flags.append("--no-sandbox")  # Chromium won't start as root without this.
        self.process = subprocess.Popen(
            [program, *flags, "--window-size=1280,900", f"--user-data-dir={self.profile}"],
            preexec_fn=lambda: [os.dup2(end, 3 + i) for i, end in enumerate(their_ends)],
            close_fds=False,
            stderr=subprocess.DEVNULL,
        )
        for end in their_ends:
            os.close(end)
        self.count, self.unread = 0, b""
        self.open_window()

    def open_window(self):
        """Calls go to this window from now on. To return to it later, set `session` to the result."""
        self.session = {}
        target = self.call("Target.createTarget", url="about:blank", newWindow=True)["targetId"]
        self.session = self.call("Target.attachToTarget", targetId=target, flatten=True)
        return self.session

    def send(self, method, **params):
        self.count += 1
        request = {"id": self.count, "method": method, "params": params, **self.session}
        os.write(self.requests, json.dumps(request).encode() + b"\0")

    def call(self, method, **params):
        self.send(method, **params)
        while True:
            while b"\0" not in self.unread:
                more = os.read(self.replies, 1 << 16)
                assert more, "Chromium has gone"
                self.unread += more
            message, self.unread = self.unread.split(b"\0", 1)
            reply = json.loads(message)
            if reply.get("id") == self.count:
                assert "error" not in reply, reply
                return reply["result"]

    def evaluate(self, code):
        answer = self.call("Runtime.evaluate", expression=code, returnByValue=True, awaitPromise=True)
        return answer["result"].get("value")

    def close(self):
        self.session = {}
        self.send("Browser.close")
        self.process.wait()
        shutil.rmtree(self.profile, ignore_errors=True)


def start():
    """Serves the site until the script's tests are over, and returns the browser."""
    global browser, site
    signal.alarm(300)
    browser = Chromium()
    unittest.addModuleCleanup(browser.close)
    handler = functools.partial(QuietHandler, directory=os.environ["SITE"])
    server = http.server.ThreadingHTTPServer(("127.0.0.1", 0), handler)
    threading.Thread(target=server.serve_forever, daemon=True).start()
    site = f"http://127.0.0.1:{server.server_port}"
    return browser


def wait_for(condition):
    deadline = time.monotonic() + 20
    while not browser.evaluate(f"Boolean({condition})"):
        assert time.monotonic() < deadline, f"{condition} never came true"
        time.sleep(0.02)


def click(label):
    button = f"[...document.querySelectorAll('button')].find(it => it.innerText == '{label}')"
    wait_for(button)
    browser.evaluate(f"{button}.click()")


def switch_unit():
    browser.evaluate("document.querySelector('[role=switch]').click()")


def race():
    click("Race!")
    click("Skip")


def visit(address):
    browser.evaluate("window.isLeft = true")
    browser.call("Page.navigate", url=site + address)
    wait_for("!window.isLeft && document.querySelector('.chart')")


def fill_storage():
    browser.evaluate("""
        for (let size = 1 << 22, count = 0; size > 0; )
            try { localStorage[count++] = 'x'.repeat(size) } catch { size >>= 1 }""")


class Chart:
    """The chart of a page that has just been opened, with nothing saved.

    A corner is an hour and a level in meters.
    """

    def __init__(self, address="/?round=5&tower=1"):
        browser.evaluate("document.querySelector('.chart')?.remove()")
        browser.call("Storage.clearDataForOrigin", origin=site, storageTypes="local_storage")
        browser.call("Page.navigate", url=site + address)
        measure = "document.querySelector('.chart')?.getBoundingClientRect().toJSON()"
        while not (box := browser.evaluate(measure)):
            time.sleep(0.02)
        self.box = box

    def mouse(self, action, corner, deliver, is_held=True):
        hour, meters = corner
        scale = self.box["width"] / 640
        deliver(
            "Input.dispatchMouseEvent",
            type=f"mouse{action}",
            x=self.box["x"] + (44 + (hour - 6) * 144) * scale,
            y=self.box["y"] + (440 - meters * 32) * scale,
            button="none" if action == "Moved" and not is_held else "left",
            buttons=1 if is_held else 0,
        )

    def press(self, corner):
        self.mouse("Pressed", corner, browser.call)

    def release(self, corner):
        self.mouse("Released", corner, browser.call, is_held=False)

    def tap(self, corner):
        self.press(corner)
        self.release(corner)

    def hover(self, corners):
        for corner in corners:
            self.mouse("Moved", corner, browser.call, is_held=False)

    def drag_slowly(self, corners):
        for corner in corners:
            self.mouse("Moved", corner, browser.call)

    def drag_quickly(self, corners):
        """The page is kept busy, so the browser gathers these moves into one or two events."""
        browser.send("Runtime.evaluate", expression="for (t = Date.now(); Date.now() < t + 100; );")
        for corner in corners[:-1]:
            self.mouse("Moved", corner, browser.send)
        self.drag_slowly(corners[-1:])

    def levels(self):
        """The sketch's level at every five minutes, to a tenth of a meter."""
        points = browser.evaluate("""new Promise(requestAnimationFrame).then(() =>
            document.querySelector('.sketched')?.getAttribute('points'))""")
        return [round((440 - float(point.split(",")[1])) / 32, 1) for point in points.split()]
