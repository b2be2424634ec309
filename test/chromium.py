"""Opens the built page in Chromium, for the scripts that do what a page test can't.

It speaks the DevTools protocol itself, and serves the site from the folder that SITE names.
"""
import contextlib
import functools
import http.server
import json
import os
import pathlib
import shutil
import signal
import subprocess
import tempfile
import threading
import time

FLAGS = "--headless --no-sandbox --remote-debugging-pipe --window-size=640,560".split()

# The game's clock stands still, so that two pictures can be compared, except during `play`.
BEFORE_THE_PAGE = """
  let now = 0, framesToPlay = 0
  const nextFrame = requestAnimationFrame
  window.requestAnimationFrame = callback => framesToPlay > 0
    ? setTimeout(() => { framesToPlay -= 1; callback(now += 250) })
    : setTimeout(nextFrame, 500, () => callback(now))

  // Painting these frames would take minutes, so they're left out.
  async function play(seconds) {
    const pen = document.querySelector('#stage').getContext('2d')
    const painting = ['fill', 'fillRect', 'fillText', 'stroke', 'clip', 'drawImage']
    for (const name of painting) pen[name] = () => {}
    framesToPlay = 4 * seconds
    while (framesToPlay > 0) await new Promise(resolve => setTimeout(resolve, 20))
    for (const name of painting) delete pen[name]
  }

  const button = label =>
    [...document.querySelectorAll('button')].findLast(it => it.textContent.includes(label))
"""


def wait_until(condition, complaint):
    deadline = time.monotonic() + 60
    while not condition():
        assert time.monotonic() < deadline, complaint
        time.sleep(0.2)


class Page:
    def __init__(self, address, folder, flags):
        names = [os.environ.get("CHROME"), os.environ.get("CHROME_PATH"), "chromium"]
        program = next(name for name in names if name and shutil.which(name))

        # Chromium reads commands from descriptor 3, and answers on 4.
        self.chromium = subprocess.Popen(
            ["sh", "-c", 'exec "$@" 3<&0 4>&1 </dev/null >/dev/null 2>&1', "sh", program, *FLAGS,
             *flags, f"--user-data-dir={folder}/profile"],
            stdin=subprocess.PIPE, stdout=subprocess.PIPE, bufsize=0,
        )
        self.unread, self.sent, self.session = b"", 0, {}
        self.downloads = pathlib.Path(folder)
        self.send("Browser.setDownloadBehavior", behavior="allow", downloadPath=folder)
        tab = self.send("Target.createTarget", url="about:blank")
        self.session = self.send("Target.attachToTarget", **tab, flatten=True)
        self.send("Page.enable")
        self.send("Page.addScriptToEvaluateOnNewDocument", source=BEFORE_THE_PAGE)
        self.send("Page.navigate", url=address)
        wait_until(lambda: self.run("!!document.querySelector('#stage')"), "the page didn't open")

    def send(self, method, **params):
        self.sent += 1
        session = {} if method.startswith("Browser.") else self.session
        message = {"id": self.sent, "method": method, "params": params, **session}
        self.chromium.stdin.write(json.dumps(message).encode() + b"\0")
        while True:
            while b"\0" not in self.unread:
                more = self.chromium.stdout.read(1 << 20)
                assert more, "Chromium has gone"
                self.unread += more
            text, self.unread = self.unread.split(b"\0", 1)
            answer = json.loads(text)
            if answer.get("id") == self.sent:
                assert "result" in answer and "exceptionDetails" not in answer["result"], answer
                return answer["result"]

    def run(self, script):
        answer = self.send("Runtime.evaluate", expression=script, awaitPromise=True)
        return answer["result"].get("value")

    def click(self, label):
        self.run(f"button({label!r}).click()")


class Site(http.server.SimpleHTTPRequestHandler):
    def log_message(self, *_):
        pass


@contextlib.contextmanager
def open_page(flags=()):
    signal.alarm(600)
    site = functools.partial(Site, directory=os.environ["SITE"])
    server = http.server.ThreadingHTTPServer(("127.0.0.1", 0), site)
    threading.Thread(target=server.serve_forever, daemon=True).start()
    with tempfile.TemporaryDirectory(ignore_cleanup_errors=True) as folder:
        page = Page(f"http://127.0.0.1:{server.server_port}/", folder, flags)
        try:
            yield page
        finally:
            # Chromium ends when its pipe is closed.
            page.chromium.stdin.close()
            page.chromium.wait()
