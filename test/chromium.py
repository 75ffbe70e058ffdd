"""Plays the built site in Chromium, for what a page test can't hear or do. It isn't a test itself."""
import fcntl
import functools
import http.server
import json
import os
import shutil
import subprocess
import tempfile
import threading
import time

# A script that hangs fails after this many seconds, and Chromium is stopped.
TIME_LIMIT = 240


class QuietHandler(http.server.SimpleHTTPRequestHandler):
    def log_message(self, *_):
        pass


class Game:
    """Use it in a `with`, and call `open` for each visit. Places are in the field's own units."""

    def __init__(self, flags=(), is_timed=False):
        self.flags = flags
        self.is_timed = is_timed

    def __enter__(self):
        # Scripts run side by side, but one that times the game needs the processor to itself.
        self.turn = open(__file__)
        fcntl.flock(self.turn, fcntl.LOCK_EX if self.is_timed else fcntl.LOCK_SH)
        self.profile = tempfile.mkdtemp()
        self.start_chromium()
        handler = functools.partial(QuietHandler, directory=os.environ["SITE"])
        self.server = http.server.ThreadingHTTPServer(("127.0.0.1", 0), handler)
        threading.Thread(target=self.server.serve_forever, daemon=True).start()
        self.calls = 0
        self.visitor = None
        self.session = None
        return self

    def start_chromium(self):
        # Chromium reads commands from descriptor 3, answers on 4, and quits when 3 is closed.
        (its_input, commands), (answers, its_output) = os.pipe(), os.pipe()

        def connect_pipes():
            ends = [fcntl.fcntl(end, fcntl.F_DUPFD_CLOEXEC, 5) for end in (its_input, its_output)]
            os.dup2(ends[0], 3)
            os.dup2(ends[1], 4)

        self.chromium = subprocess.Popen(
            [
                os.environ.get("CHROME_PATH") or "chromium",
                "--headless=new",
                # Its sandbox can't start in a container, and it only loads this site.
                "--no-sandbox",
                "--remote-debugging-pipe",
                "--window-size=1280,900",
                # This is the rule for sound that a person's browser has.
                "--autoplay-policy=document-user-activation-required",
                "--mute-audio",
                f"--user-data-dir={self.profile}",
                *self.flags,
                "about:blank",
            ],
            preexec_fn=connect_pipes,
            close_fds=False,
            stderr=subprocess.DEVNULL,
        )
        os.close(its_input)
        os.close(its_output)
        self.commands, self.answers = open(commands, "wb"), open(answers, "rb")
        self.watchdog = threading.Timer(TIME_LIMIT, self.chromium.kill)
        self.watchdog.start()

    def __exit__(self, *_):
        self.commands.close()
        self.chromium.wait()
        self.watchdog.cancel()
        self.server.shutdown()
        self.turn.close()
        shutil.rmtree(self.profile, ignore_errors=True)

    def call(self, method, **params):
        self.calls += 1
        message = {"id": self.calls, "method": method, "params": params}
        if self.session:
            message["sessionId"] = self.session
        self.commands.write(json.dumps(message).encode() + b"\0")
        self.commands.flush()
        while (answer := self.read_message()).get("id") != self.calls:
            pass
        assert "error" not in answer, answer
        return answer["result"]

    def read_message(self):
        message = bytearray()
        while (byte := self.answers.read(1)) != b"\0":
            assert byte, "Chromium has stopped"
            message += byte
        return json.loads(message)

    def open(self, first_script="", query=""):
        """Opens the page as a new visitor, who has nothing saved and hasn't pressed anything."""
        self.become_new_visitor()
        self.add_tab(first_script)
        self.visit(query)
        self.wait_for_field()

    def become_new_visitor(self):
        self.session = None
        if self.visitor:
            self.call("Target.disposeBrowserContext", browserContextId=self.visitor)
        self.visitor = self.call("Target.createBrowserContext")["browserContextId"]

    def add_tab(self, first_script=""):
        """Turns to a new, blank tab. To turn back to it later, set `session` to what this returns."""
        self.session = None
        tab = self.call(
            "Target.createTarget", url="about:blank", browserContextId=self.visitor, newWindow=True
        )
        self.session = self.call("Target.attachToTarget", **tab, flatten=True)["sessionId"]
        self.call("Page.enable")
        self.call("Page.addScriptToEvaluateOnNewDocument", source=first_script)
        return self.session

    def visit(self, query=""):
        """This doesn't wait for the page to load."""
        self.call("Page.navigate", url=f"http://127.0.0.1:{self.server.server_port}/{query}")

    def wait_for_field(self):
        self.wait_until("document.querySelector('#ants, #plan')?.width > 300")

    def ask(self, expression):
        answer = self.call(
            "Runtime.evaluate", expression=expression, returnByValue=True, awaitPromise=True
        )
        assert "exceptionDetails" not in answer, answer
        return answer["result"].get("value")

    def wait_until(self, condition):
        while not self.ask(condition):
            time.sleep(0.05)

    def texts(self, selector):
        return self.ask(f"[...document.querySelectorAll('{selector}')].map(it => it.textContent)")

    def click(self, label):
        button = f"""[...document.querySelectorAll('button:enabled')]
          .findLast(it => (it.ariaLabel ?? it.textContent) == {json.dumps(label)})"""
        self.wait_until(f"!!{button}")
        self.ask(f"{button}.click()")

    def press(self, key, key_code):
        for kind in ["rawKeyDown", "keyUp"]:
            self.call("Input.dispatchKeyEvent", type=kind, key=key, windowsVirtualKeyCode=key_code)

    def mouse(self, kind, place, button="none", buttons=0):
        """`buttons` adds up those that are down afterward: 1 is left, 2 right and 4 middle."""
        box = self.ask("document.querySelector('#ants, #plan').getBoundingClientRect().toJSON()")
        scale = box["width"] / 960
        x, y = box["x"] + place[0] * scale, box["y"] + place[1] * scale
        self.call("Input.dispatchMouseEvent", type=kind, x=x, y=y, button=button, buttons=buttons)

    def drag(self, start, end):
        self.mouse("mousePressed", start, "left", 1)
        self.mouse("mouseMoved", end, "left", 1)
        self.mouse("mouseReleased", end, "left")

    def draw_exit_at_start(self):
        """Restarts, and draws the stroke that wins The Ring. The round is left paused at tick 0."""
        self.press("r", 82)
        self.wait_until("document.querySelector('#ants')?.width > 300")

        # A tick could come between two real presses, so this restarts again and pauses in one go.
        self.ask("""for (const key of 'rp') {
          document.querySelector(`[aria-keyshortcuts=${key}]`).click()
        }""")
        self.drag((318, 301), (520, 274))

    def resume_fast(self):
        self.press("p", 80)
        self.press("f", 70)

    def wait_for_results(self):
        self.wait_until("!!document.querySelector('#trails')")

    def edit_a_copy(self):
        self.click("My levels")
        self.click("Copy this level")
        self.wait_until("document.querySelector('#plan')?.width > 300")
