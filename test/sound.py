#!/usr/bin/env -S python3 -B
"""The chimes play in a browser that holds sound back until it's been given a real press."""
from chromium import Game

COUNT_CHIMES = """
  window.chimes = 0
  const start = OscillatorNode.prototype.start
  OscillatorNode.prototype.start = function (time) {
    if (this.context.state == 'running') chimes += 1
    window.audio = this.context
    start.call(this, time)
  }
"""


def chimes_in_a_round(game):
    """Restarts, and counts the chimes while the first 50 ants get home."""
    game.draw_exit_at_start()
    game.ask("chimes = 0")
    game.resume_fast()
    game.wait_until("document.querySelector('#home').textContent >= 50")
    return game.ask("chimes")


with Game() as game:
    game.open(COUNT_CHIMES)
    assert chimes_in_a_round(game) > 0, "there's no sound"

    # A browser doesn't take these keys as leave to play sound.
    for key, key_code in [("Shift", 16), ("Control", 17), ("Alt", 18), ("Escape", 27)]:
        game.open(COUNT_CHIMES)
        game.press(key, key_code)
        assert chimes_in_a_round(game) > 0, f"there's no sound if the first key is {key}"

    # A phone stops a page's sound for a call.
    game.ask("audio.suspend()")
    assert chimes_in_a_round(game) > 0, "there's no sound after the browser has stopped it"

    game.ask("document.querySelector('[aria-label=Sound]').click()")
    assert chimes_in_a_round(game) == 0, "there's sound though it's turned off"
