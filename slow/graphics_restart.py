#!/usr/bin/env python3
"""Restarts Chromium's graphics under the built page, and expects it to look as it did before.

A page test can't do that, so this speaks the DevTools protocol itself. To run it:

    stet build && SITE=site/tmp/site slow/graphics_restart.py
"""
import functools
import http.server
import json
import os
import pathlib
import shutil
import signal
import subprocess
import tempfile
import threading
import time

# These put the canvases on a GPU that's drawn in software.
FLAGS = """--headless --no-sandbox --remote-debugging-pipe --window-size=640,560
    --force-prefers-reduced-motion --enable-gpu --use-gl=angle --use-angle=swiftshader
    --enable-unsafe-swiftshader --ignore-gpu-blocklist --enable-gpu-rasterization
    --disable-gpu-process-crash-limit""".split()

# The game's clock stands still, so that two pictures can be compared, except during `play`.
BEFORE_THE_PAGE = """
  let now = 0, framesToPlay = 0, restarts = 0
  const nextFrame = requestAnimationFrame
  window.requestAnimationFrame = callback => framesToPlay > 0
    ? setTimeout(() => { framesToPlay -= 1; callback(now += 250) })
    : setTimeout(nextFrame, 500, () => callback(now))
  addEventListener('contextrestored', event => restarts += event.target.id == 'stage', true)

  // Painting these frames would take minutes, so they're left out.
  async function play(seconds) {
    const pen = document.querySelector('#stage').getContext('2d')
    const painting = ['fill', 'fillRect', 'fillText', 'stroke', 'clip', 'drawImage']
    for (const name of painting) pen[name] = () => {}
    framesToPlay = 4 * seconds
    while (framesToPlay > 0) await new Promise(resolve => setTimeout(resolve, 20))
    for (const name of painting) delete pen[name]
  }

  const button = label =>
    [...document.querySelectorAll('button')].findLast(it => it.textContent.includes(label))
"""


def wait_until(condition, complaint):
    deadline = time.monotonic() + 60
    while not condition():
        assert time.monotonic() < deadline, complaint
        time.sleep(0.2)


class Page:
    def __init__(self, address, folder):
        names = [os.environ.get("CHROME"), os.environ.get("CHROME_PATH"), "chromium"]
        program = next(name for name in names if name and shutil.which(name))

        # Chromium reads commands from descriptor 3, and answers on 4.
        self.chromium = subprocess.Popen(
            ["sh", "-c", 'exec "$@" 3<&0 4>&1 </dev/null >/dev/null 2>&1', "sh", program, *FLAGS,
             f"--user-data-dir={folder}/profile"],
            stdin=subprocess.PIPE, stdout=subprocess.PIPE, bufsize=0,
        )
        self.unread, self.sent, self.session = b"", 0, {}
        self.download = pathlib.Path(folder, "buri-glacier-1.png")
        self.send("Browser.setDownloadBehavior", behavior="allow", downloadPath=folder)
        tab = self.send("Target.createTarget", url="about:blank")
        self.session = self.send("Target.attachToTarget", **tab, flatten=True)
        self.send("Page.enable")
        self.send("Page.addScriptToEvaluateOnNewDocument", source=BEFORE_THE_PAGE)
        self.send("Page.navigate", url=address)
        wait_until(lambda: self.run("!!document.querySelector('#stage')"), "the page didn't open")

    def send(self, method, **params):
        self.sent += 1
        session = {} if method.startswith("Browser.") else self.session
        message = {"id": self.sent, "method": method, "params": params, **session}
        self.chromium.stdin.write(json.dumps(message).encode() + b"\0")
        while True:
            while b"\0" not in self.unread:
                more = self.chromium.stdout.read(1 << 20)
                assert more, "Chromium has gone"
                self.unread += more
            text, self.unread = self.unread.split(b"\0", 1)
            answer = json.loads(text)
            if answer.get("id") == self.sent:
                assert "result" in answer and "exceptionDetails" not in answer["result"], answer
                return answer["result"]

    def run(self, script):
        answer = self.send("Runtime.evaluate", expression=script, awaitPromise=True)
        return answer["result"].get("value")

    def click(self, label):
        self.run(f"button({label!r}).click()")

    def lick(self, seconds):
        self.send("Input.dispatchKeyEvent", type="keyDown", key="ArrowDown")
        self.run(f"play({seconds})")
        self.send("Input.dispatchKeyEvent", type="keyUp", key="ArrowDown")

    def screenshot(self):
        return self.send("Page.captureScreenshot")["data"]

    def settled_screenshot(self):
        shots = []

        def is_settled():
            self.run("new Promise(done => requestAnimationFrame(() => requestAnimationFrame(done)))")
            shots.append(self.screenshot())
            return shots[-3:].count(shots[-1]) == 3

        wait_until(is_settled, "the page didn't stand still")
        return shots[-1]

    def saved_picture(self):
        self.download.unlink(missing_ok=True)
        self.click("Save the portraits")
        wait_until(self.download.exists, "nothing was saved")
        return self.download.read_bytes()

    def restart_graphics(self):
        restarts = self.run("restarts")
        self.send("Browser.crashGpuProcess")
        wait_until(lambda: self.run("restarts") > restarts, "the graphics didn't restart")

    def expect(self, screenshot, what):
        wait_until(lambda: self.screenshot() == screenshot, f"{what} doesn't look as it did")
        print(f"{what} looks as it did", flush=True)

    def expect_to_outlast_restart(self, what):
        before = self.settled_screenshot()
        self.restart_graphics()
        self.expect(before, what)
        return before


def check(page):
    """Restarts the graphics on each screen that has a picture, and compares the whole window."""
    dawn = page.expect_to_outlast_restart("a dawn")
    page.click("Pause and help")
    page.click("Map")
    page.expect_to_outlast_restart("the map")
    page.click("Back")
    page.click("Keep licking")
    page.lick(2)
    page.expect_to_outlast_restart("the middle of a day")
    for day in [1, 2, 3]:
        if day > 1:
            page.click(f"Begin day {day}")
        page.lick(43)

    picture = page.saved_picture()
    page.click("Map")
    evenings_map = page.settled_screenshot()
    page.click("Back")
    page.expect_to_outlast_restart("the third evening")
    assert page.saved_picture() == picture, "the saved picture doesn't look as it did"
    page.click("Map")
    page.expect(evenings_map, "the map that's opened afterward")
    page.click("Back")
    page.click("Try this one again")
    page.expect(dawn, "the next game")

    # The graphics can go again while the page is still painting.
    page.restart_graphics()
    page.restart_graphics()
    page.expect(dawn, "a dawn with two restarts in a row")


class Site(http.server.SimpleHTTPRequestHandler):
    def log_message(self, *_):
        pass


def main():
    signal.alarm(600)
    site = functools.partial(Site, directory=os.environ["SITE"])
    server = http.server.ThreadingHTTPServer(("127.0.0.1", 0), site)
    threading.Thread(target=server.serve_forever, daemon=True).start()
    with tempfile.TemporaryDirectory(ignore_cleanup_errors=True) as folder:
        page = Page(f"http://127.0.0.1:{server.server_port}/", folder)
        try:
            check(page)
        finally:
            # Chromium ends when its pipe is closed.
            page.chromium.stdin.close()
            page.chromium.wait()


if __name__ == "__main__":
    main()
