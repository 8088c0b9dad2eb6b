#!/usr/bin/env python3
"""Checks that what's chosen stands out in forced colors.

A page test can neither force colors nor read the screen, so this drives Chromium itself.
"""
import contextlib
import functools
import http.server
import itertools
import json
import os
import shutil
import signal
import subprocess
import sys
import tempfile
import threading
import time

KNOTS = ["Simple", "Figure eight"]
PACES = ["Pause", "Run", "Hurry"]

# Choosing a control has to change at least this much of it, by a contrast of 3 to 1 or more.
LEAST_SHARE = 0.25

# The focus still has to show on the chosen knot. This is about a line of one pixel round it.
LEAST_RING_SHARE = 0.03

# A picture of a control has this many pixels round it, to take in the focus's ring.
MARGIN = 4

# Gives the share of pixels that contrast by 3 to 1 between two pictures, as WCAG measures it.
CONTRASTING_SHARE = """async (...pictures) => {
  const linear = byte => byte <= 10 ? byte / 3294.6 : ((byte / 255 + 0.055) / 1.055) ** 2.4
  const [a, b] = await Promise.all(pictures.map(async picture => {
    const bytes = Uint8Array.from(atob(picture), char => char.charCodeAt(0))
    const image = await createImageBitmap(new Blob([bytes]))
    const canvas = new OffscreenCanvas(image.width, image.height).getContext("2d")
    canvas.drawImage(image, 0, 0)
    const { data } = canvas.getImageData(0, 0, image.width, image.height)
    return Array.from({ length: data.length / 4 }, (_, i) => 0.05 + 0.2126 * linear(data[4 * i])
      + 0.7152 * linear(data[4 * i + 1]) + 0.0722 * linear(data[4 * i + 2]))
  }))
  return a.filter((light, i) => Math.max(light / b[i], b[i] / light) >= 3).length / a.length
}"""

# Gives the names in each group of controls of which one is chosen.
CHOICES = """() => {
  const controls = document.querySelectorAll("label:has([type=radio]), [aria-pressed]")
  return [...Map.groupBy(controls, control => control.parentElement).values()]
    .map(group => group.map(control => control.textContent.trim()))
}"""

NAMED = """[...document.querySelectorAll("label, button")]
  .find(control => control.textContent.trim() == name)"""

BOX_OF = f"name => {NAMED}?.getBoundingClientRect().toJSON()"


class Tab:
    """A tab that's driven by the DevTools protocol, over Chromium's pipes."""

    def __init__(self, process):
        self.process, self.unread, self.last_id, self.session = process, b"", 0, {}
        target = self.call("Target.createTarget", url="about:blank")
        self.session = self.call("Target.attachToTarget", **target, flatten=True)

    def call(self, method, **params):
        self.last_id += 1
        request = {"id": self.last_id, "method": method, "params": params, **self.session}
        self.process.stdin.write(json.dumps(request).encode() + b"\0")
        while True:
            while b"\0" not in self.unread:
                self.unread += self.process.stdout.read(65536) or sys.exit("Chromium has gone.")
            text, self.unread = self.unread.split(b"\0", 1)
            reply = json.loads(text)
            if reply.get("id") == self.last_id:
                if "error" in reply or "exceptionDetails" in reply["result"]:
                    sys.exit(f"{method} failed: {reply}")
                return reply["result"]

    def run(self, function, *args):
        code = f"({function})(...{json.dumps(args)})"
        reply = self.call("Runtime.evaluate", expression=code, awaitPromise=True, returnByValue=True)
        return reply["result"].get("value")

    def visit(self, address, scheme):
        media = {
            "forced-colors": "active",
            "prefers-color-scheme": scheme,
            "prefers-reduced-motion": "reduce",
        }
        features = [{"name": name, "value": value} for name, value in media.items()]
        self.call("Emulation.setEmulatedMedia", features=features)
        self.call("Emulation.setDeviceMetricsOverride",
                  width=1280, height=800, deviceScaleFactor=1, mobile=False)
        self.call("Page.navigate", url=address)
        while not self.run(BOX_OF, "Pause"):
            time.sleep(0.1)

    def click_at(self, x, y):
        for step in ["mouseMoved", "mousePressed", "mouseReleased"]:
            self.call("Input.dispatchMouseEvent", type=step, x=x, y=y, button="left", clickCount=1)

    def click(self, name):
        box = self.run(BOX_OF, name)
        self.click_at(box["x"] + box["width"] / 2, box["y"] + box["height"] / 2)

    def click_away(self):
        """Takes the pointer and the focus to the panel's empty corner."""
        self.click_at(1275, 5)

    def focus(self, name):
        self.run(f"name => {NAMED}.focus({{ focusVisible: true }})", name)

    def picture_of(self, name):
        self.run("""async () => {
          await new Promise(requestAnimationFrame)
          await Promise.allSettled(document.getAnimations().map(fade => fade.finished))
        }""")
        box = self.run(BOX_OF, name)
        corner = {side: round(box[side]) - MARGIN for side in ["x", "y"]}
        size = {side: round(box[side]) + 2 * MARGIN for side in ["width", "height"]}
        return self.call("Page.captureScreenshot", clip={**corner, **size, "scale": 1})["data"]


class QuietHandler(http.server.SimpleHTTPRequestHandler):
    def log_message(self, *_):
        pass


def serve(folder):
    handler = functools.partial(QuietHandler, directory=folder)
    server = http.server.ThreadingHTTPServer(("127.0.0.1", 0), handler)
    threading.Thread(target=server.serve_forever, daemon=True).start()
    return f"http://127.0.0.1:{server.server_port}/"


@contextlib.contextmanager
def open_tab(chromium):
    with tempfile.TemporaryDirectory(ignore_cleanup_errors=True) as profile:
        flags = ["--headless", "--remote-debugging-pipe", f"--user-data-dir={profile}"]
        if os.geteuid() == 0:
            flags.append("--no-sandbox")  # Chromium won't start as root with its sandbox.

        # It listens on descriptor 3 and answers on 4, and it quits when they're closed.
        command = ["sh", "-c", 'exec "$@" 3<&0 4>&1 </dev/null >/dev/null 2>&1', "sh", chromium]
        pipe = subprocess.PIPE
        with subprocess.Popen(command + flags, stdin=pipe, stdout=pipe, bufsize=0) as process:
            yield Tab(process)


def faults_in(tab):
    groups = tab.run(CHOICES)
    if KNOTS not in groups or PACES not in groups:
        yield f"only these choices were found: {groups}"

    for group in groups:
        for name, other in itertools.permutations(group, 2):
            tab.click(other)
            tab.click_away()
            unchosen = tab.picture_of(name)
            tab.click(name)
            pointed_at = tab.picture_of(name)
            tab.click_away()
            blurred = tab.picture_of(name)
            tab.focus(name)
            focused = tab.picture_of(name)

            states = {"pointed at": pointed_at, "left alone": blurred, "focused": focused}
            for state, chosen in states.items():
                share = tab.run(CONTRASTING_SHARE, unchosen, chosen)
                if share < LEAST_SHARE:
                    yield f"choosing {name} over {other} changes {share:.0%} of it, {state}"

            ring = tab.run(CONTRASTING_SHARE, blurred, focused)
            if group == KNOTS and ring < LEAST_RING_SHARE:
                yield f"the focus changes {ring:.0%} of {name}, once it's chosen over {other}"


def main():
    signal.alarm(300)
    names = [os.environ.get("CHROME"), os.environ.get("CHROME_PATH"), "chromium", "google-chrome"]
    chromium = next((name for name in names if name and shutil.which(name)), None)
    if chromium is None:
        with open(os.environ["SKIP_FILE"], "w") as reason:
            reason.write("Chromium wasn't found.")
        return

    address, faults = serve(os.environ["SITE"]), []
    for scheme in ["light", "dark"]:
        with open_tab(chromium) as tab:
            tab.visit(address, scheme)
            faults += [f"In {scheme} forced colors, {fault}." for fault in faults_in(tab)]

    if faults:
        sys.exit("\n".join(faults))


main()
