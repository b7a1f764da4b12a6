#!/usr/bin/env python3
"""The picture comes back after the browser's graphics process restarts."""
import sys
import time

sys.dont_write_bytecode = True
from cinema import Cinema

COUNT_RECOVERIES = """
var recoveries = 0
addEventListener("contextrestored", () => recoveries++, true)
"""

# The share of the picture that's nearly black, which is under a third while the ballroom is there.
BLACKNESS = """{
  const pen = new OffscreenCanvas(160, 90).getContext("2d", { willReadFrequently: true })
  pen.drawImage(document.querySelector("canvas"), 0, 0, 160, 90)
  const reds = pen.getImageData(0, 0, 160, 90).data.filter((_, index) => index % 4 == 0)
  reds.filter(red => red < 12).length / reds.length
}"""


def picture(cinema):
    # A busy machine may have drawn nothing for a while.
    for _ in range(6):
        cinema.ask("new Promise(requestAnimationFrame)")
    return cinema.ask("document.querySelector('canvas').toDataURL()")


def crash(cinema):
    cinema.tell_browser("Browser.crashGpuProcess")


def crash_again_at_recovery(cinema):
    recoveries = cinema.ask("recoveries")
    crash(cinema)
    cinema.wait_until(f"recoveries > {recoveries}")
    crash(cinema)
    cinema.wait_until(f"recoveries > {recoveries + 1}")


def crash_behind_another_tab(cinema):
    cinema.switch_tabs()
    crash(cinema)
    time.sleep(1)
    cinema.switch_back()


def crash_while_away(cinema):
    cinema.go_back()
    crash(cinema)
    time.sleep(1)
    cinema.go_forward()


def restart_graphics(cinema, way=crash):
    """Returns two seconds after the browser has given the page its canvas back."""
    recoveries = cinema.ask("recoveries")
    way(cinema)
    cinema.wait_until(f"recoveries > {recoveries}")
    time.sleep(2)


def expect_no_trails(cinema):
    shown = picture(cinema)

    # This wipes the canvas, and the page gives it its width back at the next frame.
    cinema.ask("document.querySelector('canvas').width = 1")
    assert picture(cinema) == shown, "old frames show through"


# Without this flag, Chromium itself gives up after a few restarts.
with Cinema("--disable-gpu-process-crash-limit") as cinema:
    cinema.open_film()
    cinema.ask(COUNT_RECOVERIES)
    cinema.click("Flicker")

    # Ada goes to the cat.
    cinema.press("ArrowRight")
    cinema.key("keyDown", "s")
    cinema.press("ArrowUp", 16)
    cinema.press("ArrowLeft", 15)
    cinema.key("keyUp", "s")
    cinema.click("Play")
    cinema.wait_for_words("1 of 15 scenes")

    restart_graphics(cinema)
    cinema.click("Pause")
    expect_no_trails(cinema)
    assert cinema.ask(BLACKNESS) < 1 / 3, "the ballroom has gone"
    assert "0 of 15 scenes" not in cinema.words(), "the tick has gone"

    before = picture(cinema), cinema.words()
    for way in [crash, crash_again_at_recovery, crash_behind_another_tab, crash_while_away]:
        restart_graphics(cinema, way)
        assert (picture(cinema), cinema.words()) == before, f"changed by {way.__name__}"
