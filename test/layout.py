#!/usr/bin/env python3
"""Lays out all 48 cards in Chromium, and checks that no button or memory is covered or cut off.

This is a script because a page test can't change the size of the browser's text. It drives the
built site in SITE, and layout.js does the measuring. Widths that are given as arguments replace
the usual ones, so `$(seq 360 10 1920)` makes for a long and thorough run.
"""
import functools
import http.server
import json
import os
import pathlib
import shutil
import subprocess
import sys
import tempfile
import threading
import time
from concurrent.futures import ThreadPoolExecutor

PROJECT = pathlib.Path(__file__).resolve().parent.parent
# Each is a size of text and a pointer. Buttons are larger for a finger than for a mouse.
DEVICES = [(16, "fine"), (20, "fine"), (16, "coarse"), (20, "coarse")]
POINTER_CODES = {"coarse": 2, "fine": 4}
# Most of these are just past a change of layout, where the card is tightest. It's packed in another
# way when the window is under 900 pixels high.
WINDOWS = [(360, 640), (999, 768), (1000, 768), (1000, 1200), (1112, 768), (1250, 768), (1250, 1200),
           (1280, 800), (1920, 768), (1920, 1200)]


class Chromium:
    """One tab, which is driven by the DevTools protocol over a pair of pipes."""

    def __init__(self, profile, text_size, pointer):
        settings = f"defaultFontSize={text_size},primaryPointerType={POINTER_CODES[pointer]}"
        path = os.environ.get("CHROME_PATH") or shutil.which("chromium") or "google-chrome"
        self.process = subprocess.Popen(
            ["sh", "-c", 'exec "$@" 3<&0 4>&1 >/dev/null 2>&1', "sh", path, "--headless",
             "--no-sandbox", "--disable-background-networking", "--remote-debugging-pipe",
             "--force-prefers-reduced-motion", f"--blink-settings={settings}",
             f"--user-data-dir={profile}"],
            stdin=subprocess.PIPE, stdout=subprocess.PIPE)
        self.session = {}
        self.unread = b""
        target = self.call("Target.createTarget", url="about:blank")
        self.session = self.call("Target.attachToTarget", flatten=True, **target)

    def call(self, method, **params):
        request = {"id": 1, "method": method, "params": params, **self.session}
        self.process.stdin.write(json.dumps(request).encode() + b"\0")
        self.process.stdin.flush()
        while True:
            while b"\0" not in self.unread:
                self.unread += self.process.stdout.read1() or sys.exit("Chromium has stopped")
            message, self.unread = self.unread.split(b"\0", 1)
            reply = json.loads(message)
            if "id" in reply:
                return reply.get("result") if "result" in reply else sys.exit(f"{method}: {reply}")

    def evaluate(self, code):
        reply = self.call("Runtime.evaluate", expression=code, awaitPromise=True, returnByValue=True)
        if "exceptionDetails" in reply:
            sys.exit(reply["result"]["description"])
        return reply["result"].get("value")

    def close(self):
        self.process.stdin.close()
        self.process.wait()


class QuietHandler(http.server.SimpleHTTPRequestHandler):
    def log_message(self, *_):
        pass


def published_dances():
    for entry in (PROJECT / "site/src/golden/dances.txt").read_text().strip().split("\n\n"):
        heading, figures, card, _ = entry.split("\n")
        yield {"address": heading.split()[0], "figures": figures.split()[1:],
               "card": card.split(";")[0].split()[1:]}


def faults_with(device, site_address, windows):
    with tempfile.TemporaryDirectory(ignore_cleanup_errors=True) as profile:
        browser = Chromium(profile, *device)
        try:
            # The folder's listing is a plain page on the same site, to hold the frames.
            browser.call("Page.navigate", url=f"{site_address}/assets/")
            while browser.evaluate("location.pathname + document.readyState") != "/assets/complete":
                time.sleep(0.1)
            browser.evaluate((PROJECT / "test/layout.js").read_text())
            return [
                f"{dance['address']}, text {device[0]}, {device[1]} pointer, {fault}"
                for dance in published_dances()
                for fault in browser.evaluate(f"checkDance(...{json.dumps([dance, windows, *device])})")
            ]
        finally:
            browser.close()


def main():
    windows = [(int(width), height) for width in sys.argv[1:] for height in (768, 1200)] or WINDOWS
    handler = functools.partial(QuietHandler, directory=os.environ["SITE"])
    with http.server.ThreadingHTTPServer(("127.0.0.1", 0), handler) as server:
        threading.Thread(target=server.serve_forever, daemon=True).start()
        address = f"http://127.0.0.1:{server.server_port}"
        with ThreadPoolExecutor() as pool:
            faults = sum(pool.map(lambda it: faults_with(it, address, windows), DEVICES), [])

    print(*faults, f"{len(faults)} faults", sep="\n")
    sys.exit(1 if faults else 0)


main()
