"""What the scripts share: the built site, a real Chromium to open it in, and the steps to take there."""
import fcntl
import functools
import http.server
import json
import os
import shutil
import signal
import subprocess
import tempfile
import threading
import time
import unittest

BARREL = "/?round=5&tower=1"

# These give the barrel's true curve.
TRUE_TAPS = [(7, 10), (8, 4)]


class QuietHandler(http.server.SimpleHTTPRequestHandler):
    def log_message(self, *_):
        pass


class Chromium:
    """One tab at a time, driven by the DevTools protocol over a pair of pipes."""

    def __init__(self):
        self.profile = tempfile.mkdtemp()
        (their_input, self.requests), (self.replies, their_output) = os.pipe(), os.pipe()
        their_ends = [fcntl.fcntl(end, fcntl.F_DUPFD, 5) for end in (their_input, their_output)]
        os.close(their_output)
        program = os.environ.get("CHROME") or os.environ.get("CHROME_PATH") or "chromium"
        flags = ["--headless", "--remote-debugging-pipe", "--disable-background-networking"]
        if os.getuid() == 0:
            flags.append("--no-sandbox")  # Chromium won't start as root without this.
        self.process = subprocess.Popen(
            [program, *flags, "--window-size=1280,900", f"--user-data-dir={self.profile}"],
            preexec_fn=lambda: [os.dup2(end, 3 + i) for i, end in enumerate(their_ends)],
            close_fds=False,
            stderr=subprocess.DEVNULL,
        )
        for end in their_ends:
            os.close(end)
        self.count, self.unread = 0, b""
        self.open_window()

    def open_window(self):
        """Calls go to this window from now on. To return to it later, set `session` to the result."""
        self.session = {}
        target = self.call("Target.createTarget", url="about:blank", newWindow=True)["targetId"]
        self.session = self.call("Target.attachToTarget", targetId=target, flatten=True)
        return self.session

    def send(self, method, **params):
        self.count += 1
        request = {"id": self.count, "method": method, "params": params, **self.session}
        os.write(self.requests, json.dumps(request).encode() + b"\0")

    def call(self, method, **params):
        self.send(method, **params)
        while True:
            while b"\0" not in self.unread:
                more = os.read(self.replies, 1 << 16)
                assert more, "Chromium has gone"
                self.unread += more
            message, self.unread = self.unread.split(b"\0", 1)
            reply = json.loads(message)
            if reply.get("id") == self.count:
                assert "error" not in reply, reply
                return reply["result"]

    def evaluate(self, code):
        answer = self.call("Runtime.evaluate", expression=code, returnByValue=True, awaitPromise=True)
        return answer["result"].get("value")

    def close(self):
        self.session = {}
        self.send("Browser.close")
        self.process.wait()
        shutil.rmtree(self.profile, ignore_errors=True)


def start():
    """Serves the site until the script's tests are over, and returns the browser."""
    global browser, site
    signal.alarm(300)
    browser = Chromium()
    unittest.addModuleCleanup(browser.close)
    handler = functools.partial(QuietHandler, directory=os.environ["SITE"])
    server = http.server.ThreadingHTTPServer(("127.0.0.1", 0), handler)
    threading.Thread(target=server.serve_forever, daemon=True).start()
    site = f"http://127.0.0.1:{server.server_port}"
    return browser


def wait_for(code):
    """Waits until this JavaScript gives a true value."""
    deadline = time.monotonic() + 20
    while not browser.evaluate(f"Boolean({code})"):
        assert time.monotonic() < deadline, f"{code} never came true"
        time.sleep(0.02)


def read_at_next_frame(code):
    """What this JavaScript gives once the page has drawn all that it's been told."""
    return browser.evaluate(f"new Promise(requestAnimationFrame).then(() => {code})")


def read_pixels(function):
    """What this JavaScript function gives for a canvas that holds a picture of the window."""
    picture = browser.call("Page.captureScreenshot")["data"]
    return browser.evaluate(f"""(async () => {{
        const bytes = Uint8Array.from(atob({json.dumps(picture)}), letter => letter.charCodeAt(0));
        const bitmap = await createImageBitmap(new Blob([bytes]));
        const canvas = new OffscreenCanvas(bitmap.width, bitmap.height).getContext('2d');
        canvas.drawImage(bitmap, 0, 0);
        return ({function})(canvas);
    }})()""")


def box_of(selector):
    return browser.evaluate(f"document.querySelector({json.dumps(selector)}).getBoundingClientRect().toJSON()")


def visit(address):
    """Opens a page, and waits until it's drawn.

    The page that's left is marked with `window.isLeft`. So a script can tell when Back has brought
    out that very page, and hasn't loaded it afresh.
    """
    browser.evaluate("window.isLeft = true")
    browser.call("Page.navigate", url=site + address)
    wait_for("!window.isLeft && document.querySelector('main')")


def visit_with_nothing_saved(address):
    browser.call("Storage.clearDataForOrigin", origin=site, storageTypes="local_storage")
    visit(address)


def back():
    browser.evaluate("history.back()")


def click(label):
    button = f"[...document.querySelectorAll('button')].find(it => it.innerText == '{label}')"
    wait_for(button)
    browser.evaluate(f"{button}.click()")


def switch_unit():
    browser.evaluate("document.querySelector('[role=switch]').click()")


def race():
    click("Race!")
    click("Skip")
    wait_for("document.querySelector('.score')")


def start_over():
    click("Start over")
    click("Forget it all")
    wait_for("!document.querySelector('dialog')")


# The keys that fill the storage are 0, 1, 2 and so on. None of the page's own is a number, and
# these are so short that they leave no room for any.
FILLER_KEYS = r"Object.keys(localStorage).filter(key => /^\d+$/.test(key))"


def fill_storage():
    browser.evaluate("""
        for (let size = 1 << 22, count = 0; size > 0; )
            try { localStorage[count++] = 'x'.repeat(size) } catch { size >>= 1 }""")


def make_room():
    browser.evaluate(f"{FILLER_KEYS}.forEach(key => delete localStorage[key])")


def wait_for_room():
    """Another window's `make_room` takes a moment to reach this one."""
    wait_for(f"{FILLER_KEYS}.length == 0")


class Surface:
    """Something that the mouse works on. A subclass says where its points are in the window."""

    def pixel_of(self, point):
        raise NotImplementedError

    def mouse(self, action, point, is_held, waits=True):
        x, y = self.pixel_of(point)
        (browser.call if waits else browser.send)(
            "Input.dispatchMouseEvent",
            type=f"mouse{action}",
            x=x,
            y=y,
            button="none" if action == "Moved" and not is_held else "left",
            buttons=1 if is_held else 0,
        )

    def press(self, point):
        self.mouse("Pressed", point, is_held=True)

    def release(self, point):
        self.mouse("Released", point, is_held=False)

    def tap(self, points):
        for point in points:
            self.press(point)
            self.release(point)

    def hover(self, points):
        for point in points:
            self.mouse("Moved", point, is_held=False)

    def drag_slowly(self, points):
        for point in points:
            self.mouse("Moved", point, is_held=True)

    def drag_quickly(self, points):
        """The page is kept busy, so the browser gathers these moves into one or two events."""
        browser.send("Runtime.evaluate", expression="for (t = Date.now(); Date.now() < t + 100; );")
        for point in points[:-1]:
            self.mouse("Moved", point, is_held=True, waits=False)
        self.drag_slowly(points[-1:])


class Chart(Surface):
    """The chart of the page that's showing. A point is an hour and a level in meters."""

    def __init__(self):
        self.box = box_of(".chart")

    def pixel_of(self, point):
        hour, meters = point
        scale = self.box["width"] / 640
        return self.box["x"] + (44 + (hour - 6) * 144) * scale, self.box["y"] + (440 - meters * 32) * scale

    def levels(self):
        """The sketch's level at every five minutes, to a tenth of a meter."""
        points = read_at_next_frame("document.querySelector('.sketched')?.getAttribute('points')")
        return [round((440 - float(point.split(",")[1])) / 32, 1) for point in points.split()]


def open_tower(address=BARREL):
    """Opens a tower with nothing saved, and returns its chart."""
    visit_with_nothing_saved(address)
    return Chart()


def tap_and_race(points):
    Chart().tap(points)
    race()
