#!/usr/bin/env -S python3 -B
"""Everything is drawn again after Chromium's graphics process crashes, which wipes every canvas."""
import base64
import pathlib
import time

from chromium import Game

# Only canvases that a GPU draws are lost, so this has Chromium use one that's drawn in software.
GPU = [
    "--use-gl=angle",
    "--use-angle=swiftshader",
    "--enable-unsafe-swiftshader",
    "--ignore-gpu-blocklist",
    "--enable-gpu-rasterization",
    "--disable-gpu-process-crash-limit",
    "--force-prefers-reduced-motion",
    # Such a GPU is slow, so it has a small field to draw.
    "--window-size=820,700",
]

WATCH = """
  window.restored = 0
  addEventListener('contextrestored', () => restored += 1, { capture: true })

  // This hears of the picture that's saved.
  const createObjectURL = URL.createObjectURL
  URL.createObjectURL = blob => createObjectURL(window.picture = blob)
"""


def look(game):
    """Reading a canvas's own pixels would take it off the GPU, so this takes a screenshot."""
    box = game.ask("document.querySelector('.field').getBoundingClientRect().toJSON()")
    clip = {side: box[side] for side in ["x", "y", "width", "height"]}
    return game.call("Page.captureScreenshot", clip={**clip, "scale": 1})["data"]


def settled_look(game):
    latest = look(game)
    while latest != (latest := look(game)):
        pass
    return latest


# Given the very same calls, Chromium now and then smooths the edges of small shapes differently,
# by up to 22 in a channel. Each canvas has marks that stand out by over twice this limit.
SMOOTHING = 48


def are_alike(game, one, other):
    return game.ask(f"""Promise.all({[one, other]}.map(async png => {{
      const bytes = Uint8Array.from(atob(png), letter => letter.charCodeAt(0))
      const image = await createImageBitmap(new Blob([bytes]))
      const canvas = new OffscreenCanvas(image.width, image.height)
      const pen = canvas.getContext('2d', {{ willReadFrequently: true }})
      pen.drawImage(image, 0, 0)
      return pen.getImageData(0, 0, image.width, image.height).data
    }})).then(([one, other]) => one.every((it, i) => Math.abs(it - other[i]) <= {SMOOTHING}))""")


def reset_graphics(game):
    game.ask("restored = 0")
    tab, game.session = game.session, None
    game.call("Browser.crashGpuProcess")
    game.session = tab
    game.wait_until("restored >= document.querySelectorAll('canvas').length")


def expect_no_change(game, screen):
    before, words = settled_look(game), game.texts("main")
    reset_graphics(game)
    deadline = time.monotonic() + 20
    while not are_alike(game, before, after := look(game)):
        if time.monotonic() > deadline:
            pathlib.Path("tmp").mkdir(exist_ok=True)
            for name, picture in [("before", before), ("after", after)]:
                pathlib.Path(f"tmp/reset-{name}.png").write_bytes(base64.b64decode(picture))
            raise AssertionError(f"{screen} looks different: see tmp/reset-*.png")
        time.sleep(0.2)
    assert game.texts("main") == words, f"{screen} says something else"


def saved_picture(game):
    game.ask("picture = null")
    game.click("Save picture")
    game.wait_until("!!picture")
    return game.ask("""picture.arrayBuffer()
      .then(bytes => crypto.subtle.digest('SHA-256', bytes))
      .then(digest => new Uint8Array(digest).join())""")


with Game(GPU) as game:
    game.open(WATCH)
    game.call("Page.setDownloadBehavior", behavior="deny")
    game.draw_exit_at_start()
    expect_no_change(game, "a paused round")

    # The round goes on through another reset, and takes its usual 482 ticks.
    game.resume_fast()
    reset_graphics(game)
    game.wait_for_results()
    assert game.texts("h2, #summary") == ["All 150 ants are home!", "It took them 16 seconds."]
    picture = saved_picture(game)
    expect_no_change(game, "the picture of the trails")
    assert saved_picture(game) == picture, "the picture is different when it's saved"

    # The nest is left selected, on the mill, which is marked for it.
    game.edit_a_copy()
    game.drag((690, 250), (330, 300))
    expect_no_change(game, "the editor")

    game.click("Undo")
    game.click("Play")
    game.draw_exit_at_start()
    expect_no_change(game, "a made level")
