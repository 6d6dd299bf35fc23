"""Drives the built page in a real Chromium, for what a page test can't do: slow the processor,
restart the graphics, or show scroll bars that take up room. The scripts beside it import it."""
import fcntl
import functools
import http.server
import json
import os
import select
import shutil
import subprocess
import tempfile
import threading
import time

PATIENCE = 60  # Seconds. Scripts run side by side, and perhaps on a slow machine.


class QuietFiles(http.server.SimpleHTTPRequestHandler):
    def log_message(self, *_):
        pass


class Page:
    """The game, in a new browser. Use it in a `with`, which closes the browser."""

    def __init__(self, width, height, touch=False, flags=()):
        self.width, self.height, self.touch, self.flags = width, height, touch, flags
        self.last_id, self.unread, self.session = 0, b"", None

    def __enter__(self):
        files = functools.partial(QuietFiles, directory=os.environ["SITE"])
        self.server = http.server.ThreadingHTTPServer(("127.0.0.1", 0), files)
        threading.Thread(target=self.server.serve_forever, daemon=True).start()
        self.start_browser()
        target = self.call("Target.createTarget", url="about:blank")["targetId"]
        self.session = self.call("Target.attachToTarget", targetId=target, flatten=True)["sessionId"]
        self.resize(self.width, self.height)
        self.call("Emulation.setTouchEmulationEnabled", enabled=self.touch)
        self.load()
        return self

    def __exit__(self, *_):
        self.send("Browser.close")
        self.browser.wait(PATIENCE)
        self.server.shutdown()
        shutil.rmtree(self.profile, ignore_errors=True)

    def start_browser(self):
        program = os.environ.get("CHROME") or os.environ.get("CHROME_PATH") or "chromium"
        self.profile = tempfile.mkdtemp()
        (its_input, self.output), (self.input, its_output) = os.pipe(), os.pipe()

        # Chromium reads its orders from descriptor 3, and answers on 4.
        ends = [fcntl.fcntl(end, fcntl.F_DUPFD, 10) for end in (its_input, its_output)]
        self.browser = subprocess.Popen(
            ["bash", "-c", f'exec "$@" 3<&{ends[0]} 4>&{ends[1]}', "-", program, "--headless",
             "--no-sandbox", "--mute-audio", "--remote-debugging-pipe",
             f"--user-data-dir={self.profile}", *self.flags],
            pass_fds=ends, stdout=subprocess.DEVNULL, stderr=subprocess.DEVNULL)
        for end in (its_input, its_output, *ends):
            os.close(end)

    def send(self, method, **params):
        """Gives an order of the DevTools protocol, and doesn't wait for the page to take it."""
        self.last_id += 1
        order = {"id": self.last_id, "method": method, "params": params}
        if self.session and not method.startswith("Browser."):
            order["sessionId"] = self.session
        os.write(self.output, json.dumps(order).encode() + b"\0")
        return self.last_id

    def call(self, method, **params):
        wanted = self.send(method, **params)
        while True:
            while b"\0" not in self.unread:
                assert select.select([self.input], [], [], PATIENCE)[0], f"no answer to {method}"
                more = os.read(self.input, 1 << 20)
                assert more, "Chromium has stopped"
                self.unread += more
            text, self.unread = self.unread.split(b"\0", 1)
            answer = json.loads(text)
            if answer.get("id") == wanted:
                assert "error" not in answer, answer
                return answer["result"]

    def run(self, script):
        answer = self.call("Runtime.evaluate", expression=script, awaitPromise=True, returnByValue=True)
        assert "exceptionDetails" not in answer, answer
        return answer["result"].get("value")

    def wait_until(self, condition, seconds=PATIENCE):
        deadline = time.time() + seconds
        while not condition():
            assert time.time() < deadline, f"gave up waiting, at {self.texts('aside')}"
            time.sleep(0.05)

    def settle(self):
        self.run("new Promise(done => requestAnimationFrame(() => requestAnimationFrame(done)))")

    def resize(self, width, height):
        self.call("Emulation.setDeviceMetricsOverride", width=width, height=height,
                  deviceScaleFactor=1, mobile=self.touch)

    def load(self):
        self.call("Page.navigate", url=f"http://127.0.0.1:{self.server.server_port}/")
        self.wait_until(lambda: self.texts("#go"))
        self.settle()

    def texts(self, selector):
        return self.run(f"""[...document.querySelectorAll({json.dumps(selector)})]
            .map(element => element.innerText.replace(/\\s+/g, ' ').trim())""")

    def box(self, selector, number=0):
        return self.run(f"{element(selector, number)}.getBoundingClientRect().toJSON()")

    def middle(self, selector, number=0):
        """Where an element is, once it has been scrolled into sight."""
        self.run(f"{element(selector, number)}.scrollIntoView({{block: 'nearest'}})")
        self.settle()
        box = self.box(selector, number)
        return box["x"] + box["width"] / 2, box["y"] + box["height"] / 2

    def on_table(self, x, y):
        """Where a point of the table's top, which is given in centimeters, is on the screen."""
        self.middle("#stage")
        box = self.box("#stage")
        scale = box["width"] / 186
        return box["x"] + (x + 93) * scale, box["y"] + (y * 0.8 + 66) * scale

    def press_at(self, *spots):
        """Clicks or taps each spot, 0.12 s apart. Like a hand, it doesn't wait for the page."""
        start = time.time()
        for count, (x, y) in enumerate(spots):
            for is_down, delay in (True, 0), (False, 0.04):
                when = start + 0.12 * count + delay
                time.sleep(max(0, when - time.time()))
                give = self.call if count == len(spots) - 1 and not is_down else self.send
                if self.touch:
                    give("Input.dispatchTouchEvent", type="touchStart" if is_down else "touchEnd",
                         touchPoints=[{"x": x, "y": y}] if is_down else [], timestamp=when)
                else:
                    give("Input.dispatchMouseEvent", type="mousePressed" if is_down else "mouseReleased",
                         x=x, y=y, button="left", clickCount=count + 1, timestamp=when)
        self.settle()

    def press(self, selector, times=1):
        self.press_at(*[self.middle(selector)] * times)

    def set_pull(self, bearing, speed):
        for name, value in ("Direction", bearing), ("Speed", speed):
            self.run(f"""{{
                const slider = document.querySelector('input[aria-label={name}]')
                slider.value = {value}
                slider.dispatchEvent(new Event('input', {{bubbles: true}}))
            }}""")

    def yank(self):
        self.press("#go")
        self.wait_until(lambda: self.texts("#go")[0] in ("Lay it again", "Next table"))
        pause()

    def go_to_table(self, number):
        self.press(f"nav button:nth-child({number})")


def element(selector, number=0):
    return f"document.querySelectorAll({json.dumps(selector)})[{number}]"


def pause():
    """Waits until the next press can't be the second half of the last."""
    time.sleep(0.7)


def expect(found, wanted, about=""):
    assert found == wanted, f"{about}\n  found: {found}\n wanted: {wanted}"
