#!/usr/bin/env -S python3 -B
"""A mouse draws just while its left button is down, in ways that a page test's mouse can't try."""
from chromium import Game


def drops(game):
    game.ask("new Promise(requestAnimationFrame)")
    return int(game.ask("document.querySelector('#drops').textContent"))


with Game() as game:
    # A context menu swallows the release, as it does after a Control-click on a Mac.
    game.open()
    game.mouse("mousePressed", (600, 420), "left", 1)
    game.mouse("mouseMoved", (700, 420))
    assert drops(game) == 3, "a mouse with no button down spent a drop"
