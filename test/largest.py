#!/usr/bin/env -S python3 -B
"""The largest level that the editor allows opens from its link, and plays at full speed."""
import pathlib
import time

from chromium import Game

CODE = pathlib.Path("site/src/rules/largest_link.txt").read_text().strip()


def figure(name):
    return f"parseInt(document.querySelector('#{name}').textContent)"


with Game(is_timed=True) as game:
    game.open(query=f"?level={CODE}")
    game.wait_until(f"{figure('home')} + {figure('marching')} == 450")
    game.press("r", 82)
    game.drag((15, 15), (60, 15))
    game.wait_until(f"{figure('time')} <= 89")
    start = time.monotonic()
    game.wait_until(f"{figure('time')} <= 79")
    took = time.monotonic() - start
    assert game.ask(figure("marching")) > 400, "too few ants are left to be a test"
    assert took < 11, f"ten of the round's seconds took {took:.1f}"

    # Taking a stroke back has the round without the one before it catch up with the clock.
    game.drag((15, 30), (60, 30))
    game.wait_until(f"{figure('time')} <= 74")
    start = time.monotonic()
    game.press("z", 90)
    game.wait_until(f"{figure('drops')} == 5")
    took = time.monotonic() - start
    assert took < 1, f"taking back a stroke from five seconds ago took {took:.1f}"

    # The editor paints the scenery afresh after each edit.
    start = time.monotonic()
    game.ask("document.querySelector('.made-bar button').click()")
    game.wait_until("document.querySelector('#plan')?.width > 300")
    game.ask("document.querySelector('#scenery').getContext('2d').getImageData(0, 0, 1, 1).width")
    took = time.monotonic() - start
    assert took < 4, f"the editor took {took:.1f} seconds to paint the level"
