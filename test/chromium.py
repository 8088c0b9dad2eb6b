"""Drives the built page in Chromium, for the scripts that check what a page test can't."""
import contextlib
import functools
import http.server
import json
import os
import shutil
import signal
import subprocess
import sys
import tempfile
import threading
import time

NAMES = [os.environ.get("CHROME"), os.environ.get("CHROME_PATH"), "chromium", "google-chrome"]
PROGRAM = next((name for name in NAMES if name and shutil.which(name)), None)


class Tab:
    """A tab that's driven by the DevTools protocol, over Chromium's pipes."""

    def __init__(self, process):
        self.process, self.unread, self.last_id, self.session = process, b"", 0, {}
        target = self.call("Target.createTarget", url="about:blank")
        self.session = self.call("Target.attachToTarget", **target, flatten=True)

    def call(self, method, **params):
        self.last_id += 1
        request = {"id": self.last_id, "method": method, "params": params, **self.session}
        self.process.stdin.write(json.dumps(request).encode() + b"\0")
        while True:
            while b"\0" not in self.unread:
                self.unread += self.process.stdout.read(65536) or sys.exit("Chromium has gone.")
            text, self.unread = self.unread.split(b"\0", 1)
            reply = json.loads(text)
            if reply.get("id") == self.last_id:
                if "error" in reply or "exceptionDetails" in reply["result"]:
                    sys.exit(f"{method} failed: {reply}")
                return reply["result"]

    def run(self, function, *args):
        code = f"({function})(...{json.dumps(args)})"
        reply = self.call("Runtime.evaluate", expression=code, awaitPromise=True, returnByValue=True)
        return reply["result"].get("value")

    def open_paused(self, address, media={}):
        media = {"prefers-reduced-motion": "reduce", **media}
        features = [{"name": name, "value": value} for name, value in media.items()]
        self.call("Emulation.setEmulatedMedia", features=features)
        self.call("Emulation.setDeviceMetricsOverride",
                  width=1280, height=800, deviceScaleFactor=1, mobile=False)
        self.call("Page.navigate", url=address)
        while not self.count(".buttons"):
            time.sleep(0.1)

    def count(self, selector):
        return self.run("selector => document.querySelectorAll(selector).length", selector)

    def click_at(self, x, y, button="left"):
        for step in ["mouseMoved", "mousePressed", "mouseReleased"]:
            self.call("Input.dispatchMouseEvent", type=step, x=x, y=y, button=button, clickCount=1)


class QuietHandler(http.server.SimpleHTTPRequestHandler):
    def log_message(self, *_):
        pass


def serve(folder):
    handler = functools.partial(QuietHandler, directory=folder)
    server = http.server.ThreadingHTTPServer(("127.0.0.1", 0), handler)
    threading.Thread(target=server.serve_forever, daemon=True).start()
    return f"http://127.0.0.1:{server.server_port}/"


@contextlib.contextmanager
def open_tab():
    with tempfile.TemporaryDirectory(ignore_cleanup_errors=True) as profile:
        flags = ["--headless", "--remote-debugging-pipe", f"--user-data-dir={profile}"]
        if os.geteuid() == 0:
            flags.append("--no-sandbox")  # Chromium won't start as root with its sandbox.

        # It listens on descriptor 3 and answers on 4, and it quits when they're closed.
        command = ["sh", "-c", 'exec "$@" 3<&0 4>&1 </dev/null >/dev/null 2>&1', "sh", PROGRAM]
        pipe = subprocess.PIPE
        with subprocess.Popen(command + flags, stdin=pipe, stdout=pipe, bufsize=0) as process:
            yield Tab(process)


def run_check(check):
    """Serves the page, and fails if `check` finds any faults at its address."""
    signal.alarm(300)
    if PROGRAM is None:
        with open(os.environ["SKIP_FILE"], "w") as reason:
            reason.write("Chromium wasn't found.")
        return

    faults = list(check(serve(os.environ["SITE"])))
    if faults:
        sys.exit("\n".join(faults))
