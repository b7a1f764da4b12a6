#!/usr/bin/env python3
"""Only the mouse's main button makes a pup sneeze."""
import sys

sys.dont_write_bytecode = True
from cinema import ADAS_HEAD, Cinema


def click_ada(cinema, button):
    spot = cinema.on_page(*ADAS_HEAD)
    for kind in ["mousePressed", "mouseReleased"]:
        cinema.tell("Input.dispatchMouseEvent", type=kind, button=button, clickCount=1, **spot)


with Cinema() as cinema:
    cinema.open_film()
    cinema.ask("addEventListener('contextmenu', () => window.has_heard = true)")
    click_ada(cinema, "right")
    cinema.wait_until("window.has_heard")
    cinema.ask("new Promise(requestAnimationFrame)")
    assert "48 of 48 with Mother" in cinema.words(), "the right button made a pup sneeze"
    click_ada(cinema, "left")
    cinema.wait_for_words("43 of 48 with Mother")
