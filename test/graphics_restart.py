#!/usr/bin/env python3
"""Ends Chromium's graphics process under the built page, and checks that it's painted again.

A page test can't take a 2D canvas away, so this drives Chromium by its DevTools pipe.
"""
import functools
import http.server
import json
import os
import shutil
import signal
import subprocess
import sys
import tempfile
import threading
import time

# Canvases are drawn by a GPU that's made of software, which may be ended any number of times.
FLAGS = [
    "--headless", "--remote-debugging-pipe", "--use-gl=angle", "--use-angle=swiftshader",
    "--enable-unsafe-swiftshader", "--ignore-gpu-blocklist", "--disable-gpu-process-crash-limit",
] + (["--no-sandbox"] if os.geteuid() == 0 else [])

CANVASES = "[...document.querySelectorAll('canvas')]"
TWO_FRAMES = "new Promise(done => requestAnimationFrame(() => requestAnimationFrame(done)))"


class Site(http.server.SimpleHTTPRequestHandler):
    def log_message(self, *_):
        pass


class Page:
    def __init__(self, chromium, address):
        self.chromium, self.address, self.session, self.unread = chromium, address, None, b""
        target = self.send("Target.createTarget", url="about:blank")["targetId"]
        attached = self.send("Target.attachToTarget", targetId=target, flatten=True)
        self.session = attached["sessionId"]
        self.send("Emulation.setDeviceMetricsOverride",
                  width=390, height=760, deviceScaleFactor=1, mobile=False)

    def send(self, method, **params):
        message = {"id": 1, "method": method, "params": params}
        if not method.startswith(("Browser.", "Target.")):
            message["sessionId"] = self.session
        self.chromium.stdin.write(json.dumps(message).encode() + b"\0")
        self.chromium.stdin.flush()
        while True:
            while b"\0" not in self.unread:
                self.unread += self.chromium.stdout.read1() or sys.exit("Chromium has ended")
            line, self.unread = self.unread.split(b"\0", 1)
            reply = json.loads(line)
            if "id" in reply:
                assert "error" not in reply and "exceptionDetails" not in reply["result"], reply
                return reply["result"]

    def run(self, code):
        reply = self.send("Runtime.evaluate", expression=code,
                          returnByValue=True, awaitPromise=True)
        return reply["result"].get("value")

    def wait_until(self, condition):
        deadline = time.monotonic() + 30
        while not self.run(f"Boolean({condition})"):
            assert time.monotonic() < deadline, f"it never came true that {condition}"
            time.sleep(0.05)
        self.run(TWO_FRAMES)

    def set_motion(self, motion):
        self.send("Emulation.setEmulatedMedia",
                  features=[{"name": "prefers-reduced-motion", "value": motion}])
        self.run(TWO_FRAMES)

    def open_new_game(self):
        self.send("Storage.clearDataForOrigin", origin=self.address, storageTypes="all")
        self.send("Page.navigate", url=self.address)
        self.wait_until("!window.restored && document.querySelector('.leaf')")
        self.run("""window.restored = new Set();
            addEventListener('contextrestored', event => restored.add(event.target), true)""")

    def press(self, name):
        self.run(f"""[...document.querySelectorAll('button')]
            .find(it => [it.ariaLabel, it.textContent].includes({json.dumps(name)})).click()""")
        self.run(TWO_FRAMES)
        self.wait_until("!document.querySelector('.leaf[aria-busy=true]')")

    def pictures(self):
        """Each canvas's picture, or None for one that's blank."""
        return self.run(f"""{CANVASES}.map(canvas =>
            canvas.toDataURL() == canvas.cloneNode().toDataURL() ? null : canvas.toDataURL())""")

    def restart_graphics(self):
        self.run("restored.clear()")
        self.send("Browser.crashGpuProcess")
        self.wait_until(f"{CANVASES}.every(canvas => restored.has(canvas))")


HIDE_LETTER = ["Swing back", "The furled umbrella", "Hide a letter in Mr Finch's umbrella"]

# Each screen that has canvases of its own, the presses that lead to it, and how many the page has.
SCREENS = [
    ("the past", ["Swing back"], 1),
    ("a refusal", ["Swing back", "The garden gate", "Shut the gate"], 3),
    ("the future", HIDE_LETTER, 2),
    ("a trail", HIDE_LETTER + ["Notebook", "Trail"], 4),
]


def check(page):
    faults = []
    for motion in ["reduce", "no-preference"]:
        for screen, presses, count in SCREENS:
            # The way there is much quicker with less motion.
            page.set_motion("reduce")
            page.open_new_game()
            for name in presses:
                page.press(name)
            page.set_motion(motion)
            before = page.pictures()
            assert len(set(before)) == count and all(before), f"{screen} wasn't painted at first"
            page.restart_graphics()
            for i, picture in enumerate(page.pictures()):
                # With full motion the street has weather, so no two of its frames are the same.
                is_moving = i == 0 and motion != "reduce"
                if not (picture if is_moving else picture == before[i]):
                    faults.append(f"canvas {i} of {screen} isn't as it was (motion: {motion})")
    if faults:
        sys.exit("\n".join(faults))


def main():
    program = os.environ.get("CHROME") or os.environ.get("CHROME_PATH") or next(
        filter(None, map(shutil.which, ["chromium", "chromium-browser", "google-chrome"])), None)
    assert program, "this needs Chromium, as the page tests do"
    signal.signal(signal.SIGALRM, lambda *_: sys.exit("this has taken five minutes"))
    signal.alarm(300)
    server = http.server.ThreadingHTTPServer(
        ("127.0.0.1", 0), functools.partial(Site, directory=os.environ["SITE"]))
    threading.Thread(target=server.serve_forever, daemon=True).start()
    with tempfile.TemporaryDirectory(ignore_cleanup_errors=True) as profile:
        # Chromium reads its orders from file 3 and answers on file 4. It ends when they're closed.
        command = ["sh", "-c", 'exec "$@" 3<&0 4>&1 >/dev/null 2>&1', "sh", program, *FLAGS,
                   f"--user-data-dir={profile}"]
        with subprocess.Popen(command, stdin=subprocess.PIPE, stdout=subprocess.PIPE) as chromium:
            check(Page(chromium, f"http://127.0.0.1:{server.server_port}"))


main()
