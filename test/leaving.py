#!/usr/bin/env python3
"""A feather is let go when the audience leaves the page."""
import sys

sys.dont_write_bytecode = True
from cinema import Cinema


def hold_by_keys(cinema):
    cinema.press("ArrowRight")
    cinema.key("keyDown", "s")
    cinema.press("ArrowUp")


with Cinema() as cinema:
    cinema.open_film()
    cinema.click("Play")
    hold_by_keys(cinema)
    cinema.wait_for_words("43 of 48 with Mother")
    cinema.go_back()
    cinema.key("keyUp", "s")
    cinema.go_forward()
    cinema.wait_for_words("48 of 48 with Mother", seconds=120)
