"""Plays the built site in Chromium, for what a page test can't ask about: styles and sound."""
import contextlib
import functools
import http.server
import json
import os
import shutil
import subprocess
import tempfile
import threading

# Frames and CSS transitions move only at `next_frame`, so a slow machine gets the same answers.
MANUAL_FRAMES = """
  const waiting = new Map();
  let last_id = 0, now = 0;
  window.requestAnimationFrame = callback => (waiting.set(++last_id, callback), last_id);
  window.cancelAnimationFrame = id => waiting.delete(id);
  window.next_frame = async (ms = 50) => {
    now += ms;
    const callbacks = [...waiting.values()];
    waiting.clear();
    for (const callback of callbacks) callback(now);
    await new Promise(resolve => setTimeout(resolve));
    for (const animation of document.getAnimations()) animation.currentTime += ms;
  };
"""

# This many of those frames make a second, and a courtyard repeats itself after a round.
SECOND = 20
ROUND = 12 * SECOND

# `take_tones` gives the tones that the page has played since it was last called. Each has its pitch,
# in semitones above middle C, and its length in seconds.
TONE_RECORDER = """
  const tones = [];
  window.take_tones = () => tones.splice(0);
  window.OscillatorNode = class extends OscillatorNode {
    start(time) { super.start(this.began = time) }
    stop(time) {
      super.stop(time);
      const pitch = Math.round(12 * Math.log2(this.frequency.value / 261.63));
      tones.push({pitch, length: +(time - this.began).toFixed(2)});
    }
  };
  window.AudioContext = class extends AudioContext {
    constructor() { window.audio = super() }
  };
"""


class QuietHandler(http.server.SimpleHTTPRequestHandler):
    def log_message(self, *_):
        pass


class Tab:
    def __init__(self, chromium, address):
        self.chromium, self.address = chromium, address
        self.last_id, self.unread, self.session = 0, b"", {}
        target = self.call("Target.createTarget", url="about:blank")
        self.session = self.call("Target.attachToTarget", flatten=True, **target)
        self.call("Page.enable")
        self.call("Page.addScriptToEvaluateOnNewDocument", source="{" + MANUAL_FRAMES + "}")

    def receive(self, is_wanted):
        while True:
            while b"\0" not in self.unread:
                more = self.chromium.stdout.read1()
                assert more, "Chromium has ended"
                self.unread += more
            text, self.unread = self.unread.split(b"\0", 1)
            if is_wanted(message := json.loads(text)):
                return message

    def call(self, method, **params):
        self.last_id += 1
        request = {"id": self.last_id, "method": method, "params": params, **self.session}
        self.chromium.stdin.write(json.dumps(request).encode() + b"\0")
        self.chromium.stdin.flush()
        return self.receive(lambda message: message.get("id") == self.last_id)["result"]

    def run(self, body):
        """Runs the body of an async function in the page, and gives what it returns."""
        code = "(async () => {" + body + "})()"
        reply = self.call("Runtime.evaluate", expression=code, awaitPromise=True, returnByValue=True)
        assert "exceptionDetails" not in reply, reply
        return reply["result"].get("value")

    def pass_frames(self, count):
        self.run(f"for (let frame = 0; frame < {count}; frame++) await next_frame()")

    def texts(self, selector):
        return self.run(f"return [...document.querySelectorAll('{selector}')].map(it => it.textContent)")

    def wait_for(self, selector):
        self.run(f"while (!document.querySelector({json.dumps(selector)})) await next_frame()")

    def press(self, name, within="body"):
        """Clicks the first button that has this name, once there is one."""
        self.run(f"""
          const is_it = button => (button.ariaLabel ?? button.textContent) == '{name}';
          const find = () => [...document.querySelectorAll('{within} button')].find(is_it);
          while (!find()) await next_frame();
          find().click();
        """)
        self.settle()

    def settle(self):
        """No time passes, but the page is drawn, and a clock that was stopped gets its first frame."""
        self.run("for (let frame = 0; frame < 2; frame++) await next_frame(0)")

    def use_touch_screen(self, width, height):
        size = {"width": width, "height": height, "deviceScaleFactor": 1}
        self.call("Emulation.setDeviceMetricsOverride", mobile=True, **size)
        self.call("Emulation.setTouchEmulationEnabled", enabled=True)

    # A browser allows sound for these presses, as it doesn't for an event that a script makes up.
    def key_down(self, key=" ", **details):
        self.call("Input.dispatchKeyEvent", type="keyDown", key=key, **details)

    def key_up(self, key=" ", **details):
        self.call("Input.dispatchKeyEvent", type="keyUp", key=key, **details)

    def take_turns(self, turns):
        """Presses and releases Space by turns, at these seconds from now."""
        now = 0
        for i, turn in enumerate(turns):
            self.pass_frames(round((turn - now) * SECOND))
            if i % 2 == 0:
                self.key_down()
            else:
                self.key_up()
            now = turn

    def middle_of(self, selector):
        box = self.run(f"return document.querySelector('{selector}').getBoundingClientRect().toJSON()")
        return {"x": box["x"] + box["width"] / 2, "y": box["y"] + box["height"] / 2}

    def finger_down(self, selector):
        self.call("Input.dispatchTouchEvent", type="touchStart", touchPoints=[self.middle_of(selector)])

    def finger_up(self):
        self.call("Input.dispatchTouchEvent", type="touchEnd", touchPoints=[])

    def tap(self, selector):
        self.finger_down(selector)
        self.pass_frames(2)
        self.finger_up()

    def record_tones(self):
        """Tugs the rope to wake the sound, and records what's played once it has woken."""
        self.run(TONE_RECORDER)
        self.take_turns([0, 0.15])
        self.run("while (audio.state != 'running') await next_frame(0)")
        self.pass_frames(3)
        self.run("take_tones()")

    def load(self):
        self.call("Page.navigate", url=self.address)
        self.wait_for_game()

    def wait_for_game(self):
        self.receive(lambda message: message.get("method") == "Page.loadEventFired")
        self.call("Animation.setPlaybackRate", playbackRate=0)
        self.run("do { await next_frame(0) } while (!document.querySelector('.stage'))")

    def is_on_screen(self, selector):
        """Whether something matches, and every match is wholly on the screen."""
        return self.run(f"""
          const boxes = [...document.querySelectorAll('{selector}')].map(it => it.getBoundingClientRect());
          const {{ clientWidth, clientHeight }} = document.documentElement;
          return boxes.length > 0 && boxes.every(box =>
            box.left > -0.5 && box.top > -0.5 && box.right < clientWidth + 0.5 && box.bottom < clientHeight + 0.5);
        """)

    def widen_letters(self, ems):
        """Stands in for a phone's own font, which can be wider than any that's here."""
        self.run(f"""
          const sheet = new CSSStyleSheet();
          sheet.replaceSync(':not(svg *) {{ letter-spacing: {ems}em !important }}');
          document.adoptedStyleSheets = {ems} ? [sheet] : [];
        """)

    def open_evening(self, number, hearts=("upper",), **memory):
        """Opens the game for someone who has these hearts, and this memory, of every earlier evening."""
        memory["hearts"] = dict.fromkeys(hearts, True)
        album = {"evenings": [[earlier, memory] for earlier in range(1, number)]}
        self.load()
        self.run(f"localStorage.setItem('album', JSON.stringify({json.dumps(album)}))")
        self.load()
        title = self.run("return document.querySelector('h2').textContent")
        assert title.startswith(f"Evening {number}:"), title


@contextlib.contextmanager
def open_tab():
    program = os.environ.get("CHROME_PATH") or shutil.which("chromium")
    assert program, "put chromium on PATH, or set CHROME_PATH"
    handler = functools.partial(QuietHandler, directory=os.environ["SITE"])
    server = http.server.ThreadingHTTPServer(("127.0.0.1", 0), handler)
    threading.Thread(target=server.serve_forever, daemon=True).start()

    with tempfile.TemporaryDirectory(ignore_cleanup_errors=True) as profile:
        flags = ["--headless", "--mute-audio", "--remote-debugging-pipe", f"--user-data-dir={profile}"]
        if os.geteuid() == 0:
            flags.append("--no-sandbox")  # Chromium has no sandbox for root.

        # Chromium takes commands on file 3, answers on file 4, and ends when they're closed.
        command = ["sh", "-c", 'exec "$@" 3<&0 4>&1 >/dev/null 2>&1', "sh", program, *flags]
        with subprocess.Popen(command, stdin=subprocess.PIPE, stdout=subprocess.PIPE) as chromium:
            watchdog = threading.Timer(300, chromium.kill)
            watchdog.daemon = True
            watchdog.start()
            yield Tab(chromium, f"http://127.0.0.1:{server.server_port}/")
