#!/usr/bin/env -S python3 -B
"""A mouse draws just while its left button is down, in ways that a page test's mouse can't try."""
import itertools

from chromium import Game

BUTTONS = {"left": 1, "right": 2, "middle": 4}


def drops(game):
    game.ask("new Promise(requestAnimationFrame)")
    return int(game.ask("document.querySelector('#drops').textContent"))


def has_scent(game, x, y):
    game.ask("new Promise(requestAnimationFrame)")
    return game.ask(f"""{{
      const canvas = document.querySelector('#ants'), scale = canvas.width / 960
      canvas.getContext('2d').getImageData({x} * scale, {y} * scale, 1, 1).data[3] > 90
    }}""")


# Each of these happens with the left button down, and returns the buttons that are down afterward.
def nothing(game, place):
    return 1


def release(game, place):
    game.mouse("mouseReleased", place, "left")
    return 0


# A context menu swallows the release, as it does after a Control-click on a Mac.
def unheard_release(game, place):
    return 0


def middle_joins(game, place):
    game.mouse("mousePressed", place, "middle", 5)
    return 5


# There's no pointerup until the last button is released.
def middle_takes_over(game, place):
    middle_joins(game, place)
    game.mouse("mouseReleased", place, "left", 4)
    return 4


EVENTS = [nothing, release, unheard_release, middle_joins, middle_takes_over]


def move(game, place, buttons):
    button = next((name for name, bit in BUTTONS.items() if buttons & bit), "none")
    game.mouse("mouseMoved", place, button, buttons)


with Game() as game:
    for event, has_begun in itertools.product(EVENTS, [False, True]):
        case = f"{event.__name__}, {'during' if has_begun else 'before'} a stroke"
        game.open()
        game.press("p", 80)
        game.mouse("mousePressed", (600, 420), "left", 1)
        place = (640, 420) if has_begun else (602, 420)
        move(game, place, 1)
        buttons = event(game, place)
        move(game, (720, 420), buttons)
        is_held = buttons & BUTTONS["left"] != 0
        assert drops(game) == (2 if has_begun or is_held else 3), f"{case}: the drops are wrong"
        assert has_scent(game, 700, 420) == is_held, f"{case}: the scent is wrong"

        # Whatever happened, the next drag is a stroke of its own.
        for name, bit in BUTTONS.items():
            if buttons & bit:
                buttons -= bit
                game.mouse("mouseReleased", (720, 420), name, buttons)
        before = drops(game)
        game.drag((500, 480), (600, 480))
        assert drops(game) == before - 1 and has_scent(game, 520, 480), f"{case}: no next stroke"

    # The next press may be the first that the page hears of a release.
    game.open()
    game.mouse("mousePressed", (600, 420), "left", 1)
    move(game, (640, 420), 1)
    game.drag((500, 480), (600, 480))
    assert drops(game) == 1 and has_scent(game, 520, 480), "a new press carried an old stroke on"

    # A click on Take back leaves the focus on a button that's greyed out, and the keys still work.
    game.open()
    game.drag((500, 480), (600, 480))
    box = game.ask("document.querySelector('[aria-keyshortcuts=z]').getBoundingClientRect().toJSON()")
    click = {"x": box["x"] + 20, "y": box["y"] + 20, "button": "left", "clickCount": 1}
    for kind in ["mousePressed", "mouseReleased"]:
        game.call("Input.dispatchMouseEvent", type=kind, **click)
    assert drops(game) == 3, "the click took nothing back"
    game.press("p", 80)
    is_paused = game.ask("document.querySelector('[aria-keyshortcuts=p]').ariaPressed")
    assert is_paused == "true", "P did nothing after a click on Take back"
