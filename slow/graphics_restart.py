#!/usr/bin/env python3
"""Restarts Chromium's graphics under the built page, and expects it to look as it did before.

It takes two minutes, so `stet test` doesn't run it. To run it:

    stet build && SITE=site/tmp/site slow/graphics_restart.py
"""
import pathlib
import sys

sys.path.append(str(pathlib.Path(__file__).parent.parent / "test"))
from chromium import open_page, wait_until

# These put the canvases on a GPU that's drawn in software.
FLAGS = """--force-prefers-reduced-motion --enable-gpu --use-gl=angle --use-angle=swiftshader
    --enable-unsafe-swiftshader --ignore-gpu-blocklist --enable-gpu-rasterization
    --disable-gpu-process-crash-limit""".split()

COUNT_RESTARTS = """
  let restarts = 0
  addEventListener('contextrestored', event => restarts += event.target.id == 'stage', true)
"""


def lick(page, seconds):
    page.send("Input.dispatchKeyEvent", type="keyDown", key="ArrowDown")
    page.run(f"play({seconds})")
    page.send("Input.dispatchKeyEvent", type="keyUp", key="ArrowDown")


def screenshot(page):
    return page.send("Page.captureScreenshot")["data"]


def settled_screenshot(page):
    shots = []

    def is_settled():
        page.run("new Promise(done => requestAnimationFrame(() => requestAnimationFrame(done)))")
        shots.append(screenshot(page))
        return shots[-3:].count(shots[-1]) == 3

    wait_until(is_settled, "the page didn't stand still")
    return shots[-1]


def saved_picture(page):
    file = page.downloads / "buri-glacier-1.png"
    file.unlink(missing_ok=True)
    page.click("Save the portraits")
    wait_until(file.exists, "nothing was saved")
    return file.read_bytes()


def restart_graphics(page):
    restarts = page.run("restarts")
    page.send("Browser.crashGpuProcess")
    wait_until(lambda: page.run("restarts") > restarts, "the graphics didn't restart")


def expect(page, earlier, what):
    wait_until(lambda: screenshot(page) == earlier, f"{what} doesn't look as it did")
    print(f"{what} looks as it did", flush=True)


def expect_to_outlast_restart(page, what):
    before = settled_screenshot(page)
    restart_graphics(page)
    expect(page, before, what)
    return before


def check(page):
    """Restarts the graphics on each screen that has a picture, and compares the whole window."""
    page.run(COUNT_RESTARTS)
    dawn = expect_to_outlast_restart(page, "a dawn")
    page.click("Pause and help")
    page.click("Map")
    expect_to_outlast_restart(page, "the map")
    page.click("Back")
    page.click("Keep licking")
    lick(page, 2)
    expect_to_outlast_restart(page, "the middle of a day")
    for day in [1, 2, 3]:
        if day > 1:
            page.click(f"Begin day {day}")
        lick(page, 43)

    picture = saved_picture(page)
    page.click("Map")
    evenings_map = settled_screenshot(page)
    page.click("Back")
    expect_to_outlast_restart(page, "the third evening")
    assert saved_picture(page) == picture, "the saved picture doesn't look as it did"
    page.click("Map")
    expect(page, evenings_map, "the map that's opened afterward")
    page.click("Back")
    page.click("Try this one again")
    expect(page, dawn, "the next game")

    # The graphics can go again while the page is still painting.
    restart_graphics(page)
    restart_graphics(page)
    expect(page, dawn, "a dawn with two restarts in a row")


if __name__ == "__main__":
    with open_page(FLAGS) as page:
        check(page)
