#!/usr/bin/env python3
"""Checks two things that a page test can't: the mouse's other buttons, and how the header fades."""
from chromium import open_page


def hold(page, button, seconds):
    """Holds a button of the mouse on the middle of the picture."""
    for event in ["mousePressed", "mouseReleased"]:
        page.send("Input.dispatchMouseEvent", type=event, button=button, x=250, y=180, clickCount=1)
        page.run(f"play({seconds})" if event == "mousePressed" else "play(0.25)")


def time_and_name(page):
    return [
        page.run(f"document.querySelector({selector!r})?.innerText")
        for selector in ["header .tally dd", ".welcome b"]
    ]


def only_the_left_button_begins_the_day(page):
    for button in ["right", "middle"]:
        hold(page, button, 1.5)
        assert time_and_name(page) == ["0.0 s", "Glacier 1: First Rime"], button

    hold(page, "left", 1.5)
    time, name = time_and_name(page)
    assert time != "0.0 s" and name is None, (time, name)


def opacities(page, is_outshone):
    """The header's opacity as it gains or loses the class, and two seconds later."""
    return page.run(f"""{{
      const header = document.querySelector('header')
      const opacity = () => Number(getComputedStyle(header).opacity)
      header.classList.toggle('outshone', {int(is_outshone)})
      const at_first = opacity()
      for (const fade of header.getAnimations()) fade.currentTime = 2000
      String([at_first, opacity()])
    }}""")


def an_outshone_header_fades_out_and_comes_back(page):
    """site/src/evening.tests checks that it's outshone from his waking until the evening."""
    assert opacities(page, is_outshone=True) == "1,0"
    assert opacities(page, is_outshone=False) == "0,1"


if __name__ == "__main__":
    with open_page() as page:
        only_the_left_button_begins_the_day(page)
        an_outshone_header_fades_out_and_comes_back(page)
