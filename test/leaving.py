#!/usr/bin/env python3
"""However a feather is held, it's let go however the audience leaves the page."""
import sys

sys.dont_write_bytecode = True
from cinema import ADAS_HEAD, Cinema


def hold_by_keys(cinema):
    cinema.press("ArrowRight")
    cinema.key("keyDown", "s")
    cinema.press("ArrowUp")


def drag_path(cinema):
    """From Ada's head in the opening shot, to the floor some way behind her."""
    x, y = ADAS_HEAD
    return [cinema.on_page(x, y), cinema.on_page(x, 640)]


def hold_by_mouse(cinema):
    for kind, spot in zip(["mousePressed", "mouseMoved"], drag_path(cinema)):
        cinema.tell("Input.dispatchMouseEvent", type=kind, button="left", buttons=1, **spot)


def hold_by_finger(cinema):
    for kind, spot in zip(["touchStart", "touchMove"], drag_path(cinema)):
        cinema.tell("Input.dispatchTouchEvent", type=kind, touchPoints=[spot])


def go_back_and_forward(cinema):
    cinema.go_back()
    cinema.go_forward()


def go_on_and_back(cinema):
    cinema.navigate("Page.navigate", url=cinema.address + "lobby")
    cinema.return_to_film(-1)


def switch_tabs(cinema):
    cinema.switch_tabs()
    cinema.switch_back()


with Cinema() as cinema:
    cinema.open_film()
    cinema.click("Play")
    hold_by_keys(cinema)
    cinema.wait_for_words("43 of 48 with Mother")
    cinema.go_back()
    cinema.key("keyUp", "s")
    cinema.go_forward()
    cinema.wait_for_words("48 of 48 with Mother", seconds=120)

# The page stops asking for a drag once a dragged feather has been let go.
ASKS_FOR_DRAG = "document.body.innerText.includes('Now drag from a link')"

for hold in [hold_by_keys, hold_by_mouse, hold_by_finger]:
    for leave in [go_back_and_forward, go_on_and_back, switch_tabs]:
        print(hold.__name__, leave.__name__, flush=True)
        with Cinema() as cinema:
            cinema.open_film()
            hold(cinema)
            cinema.wait_until(ASKS_FOR_DRAG)
            leave(cinema)
            cinema.wait_until(f"!{ASKS_FOR_DRAG}")
