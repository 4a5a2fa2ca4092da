#!/usr/bin/env python3
# Tries the built site with what a page test can't do: a restart of Chromium's GPU process, and taps
# that are timed by the real clock.
import functools, http.server, json, os, shutil, subprocess, sys, tempfile, threading, time


class Site(http.server.SimpleHTTPRequestHandler):
    def log_message(self, *_):
        pass


class Browser:
    """A headless Chromium, driven by the DevTools protocol over a pipe."""

    def __init__(self, profile):
        program = os.environ.get("CHROME") or os.environ.get("CHROME_PATH") or shutil.which("chromium")
        flags = ["--headless", "--no-sandbox", "--remote-debugging-pipe", f"--user-data-dir={profile}",
                 "--disable-gpu-process-crash-limit"]
        # Chromium reads descriptor 3 and writes 4.
        self.process = subprocess.Popen(
            ["sh", "-c", 'exec "$@" 3<&0 4>&1 </dev/null >/dev/null 2>&1', "sh", program, *flags],
            stdin=subprocess.PIPE, stdout=subprocess.PIPE)
        self.calls, self.unread = 0, b""

    def open_tab(self):
        target = self.call("Target.createTarget", url="about:blank")["targetId"]
        self.tab = self.call("Target.attachToTarget", targetId=target, flatten=True)["sessionId"]

    def call(self, method, tab=None, **params):
        self.calls += 1
        request = {"id": self.calls, "method": method, "params": params}
        if tab:
            request["sessionId"] = tab
        self.process.stdin.write(json.dumps(request).encode() + b"\0")
        self.process.stdin.flush()
        while True:
            while b"\0" not in self.unread:
                self.unread += self.process.stdout.read1() or sys.exit("Chromium has gone")
            message, self.unread = self.unread.split(b"\0", 1)
            reply = json.loads(message)
            if reply.get("id") == self.calls:
                return reply["result"]

    def evaluate(self, code):
        return self.call("Runtime.evaluate", self.tab, expression=code, returnByValue=True)["result"].get("value")

    def becomes_true(self, code):
        deadline = time.monotonic() + 20
        while not self.evaluate(code):
            if time.monotonic() > deadline:
                return False
            time.sleep(0.1)
        return True

    def close(self):
        self.call("Browser.close")
        self.process.wait()


def open_game(browser, heap, width, height):
    browser.open_tab()
    saved = json.dumps({"setup": {"heap_number": heap, "starter": "left"}, "moves": []})
    browser.call("Page.enable", browser.tab)
    browser.call("Page.addScriptToEvaluateOnNewDocument", browser.tab, source=f"""
        localStorage.bout = {json.dumps(saved)}
        all = selector => [...document.querySelectorAll(selector)]
        texts = selector => all(selector).map(element => element.textContent)
        picture = () => all("canvas").map(canvas => canvas.toDataURL()).join()
        isPainted = canvas => canvas.width > 300
        addEventListener("contextrestored", () => restored += 1, true)
    """)
    browser.call("Emulation.setDeviceMetricsOverride", browser.tab,
                 width=width, height=height, deviceScaleFactor=1, mobile=width < 600)
    browser.call("Page.navigate", browser.tab, url=f"http://127.0.0.1:{server.server_port}/")
    assert browser.becomes_true("all('canvas').length > 0 && all('canvas').every(isPainted)")


def remember_picture(browser):
    browser.evaluate("remembered = picture()")


def expect_picture_back_after_reset(browser):
    browser.evaluate("restored = 0")
    browser.call("Browser.crashGpuProcess")
    assert browser.becomes_true("restored >= all('canvas').length"), "the canvases weren't reset"
    assert browser.becomes_true("picture() == remembered"), "the picture didn't come back"


def check_graphics_reset(browser):
    open_game(browser, 7, 1280, 800)
    remember_picture(browser)
    expect_picture_back_after_reset(browser)
    assert browser.evaluate("texts('.trace h2, .log li')") == ["Blue’s turn"]

    # It comes back every time, with whatever is marked and traced.
    ring = "document.querySelector('.ring:last-child')"
    browser.evaluate(f"all('.aids button')[0].click(); {ring}.click()")
    assert browser.becomes_true("picture() != remembered")
    remember_picture(browser)
    expect_picture_back_after_reset(browser)

    # A reset in the middle of a move ends with the picture that the same move gives without one.
    browser.evaluate(f"{ring}.click()")
    assert browser.becomes_true("all('.log li').length == 1")
    remember_picture(browser)
    browser.evaluate("all('.aids button')[2].click()")
    for _ in range(2):
        browser.evaluate(f"{ring}.click()")
    expect_picture_back_after_reset(browser)
    assert browser.evaluate("all('.log li').length") == 1


def tap(browser, label):
    box = browser.evaluate(f"all('.target').find(it => it.ariaLabel == '{label}').getBoundingClientRect().toJSON()")
    middle = {"x": box["x"] + box["width"] / 2, "y": box["y"] + box["height"] / 2}
    browser.call("Input.dispatchTouchEvent", browser.tab, type="touchStart", touchPoints=[middle])
    browser.call("Input.dispatchTouchEvent", browser.tab, type="touchEnd", touchPoints=[])


def check_quick_tap_after_scroll(browser):
    open_game(browser, 3, 390, 760)
    browser.call("Emulation.setTouchEmulationEnabled", browser.tab, enabled=True)
    tap(browser, "Lift the handcart")
    assert browser.becomes_true("texts('#confirm') == 'Lift it'")
    browser.evaluate("scrollTo(0, 2000)")
    tap(browser, "Snip the oil drum from the bedspring")
    assert browser.becomes_true("texts('#confirm') == 'Snip it'"), "the tap didn't offer its button"


server = http.server.ThreadingHTTPServer(
    ("127.0.0.1", 0), functools.partial(Site, directory=os.environ["SITE"]))
threading.Thread(target=server.serve_forever, daemon=True).start()
with tempfile.TemporaryDirectory(ignore_cleanup_errors=True) as profile:
    browser = Browser(profile)
    try:
        check_graphics_reset(browser)
        check_quick_tap_after_scroll(browser)
    finally:
        browser.close()
