#!/usr/bin/env python3
"""Crashes Chromium's graphics process under the built site, and checks that the pictures come back.

Stet's page tests can't cause a real reset, so this talks to Chromium's DevTools itself.
"""
import base64
import contextlib
import functools
import http.server
import json
import os
import shutil
import signal
import subprocess
import sys
import tempfile
import threading
import time

# A canvas is only lost if it's accelerated. The last six flags arrange that without a GPU.
FLAGS = """--headless --no-sandbox --remote-debugging-pipe --window-size=1280,800
    --force-prefers-reduced-motion --use-gl=angle --use-angle=swiftshader
    --enable-unsafe-swiftshader --ignore-gpu-blocklist --enable-gpu
    --enable-gpu-rasterization""".split()

FIRST_HARVEST = {"charter": "first_harvest"}
FARM = {"moor": [{"row": 2, "column": 8}, "farm", "north"]}
SAVE = json.dumps({"voyage": FIRST_HARVEST, "moves": [[FIRST_HARVEST, [FARM]]]})

# Each is read from a copy, since Chromium stops accelerating a canvas that's read.
READ_CANVASES = """[...document.querySelectorAll("canvas")].map(canvas => {
    const pen = new OffscreenCanvas(canvas.width >> 2, canvas.height >> 2).getContext("2d")
    pen.imageSmoothingQuality = "high"
    pen.drawImage(canvas, 0, 0, pen.canvas.width, pen.canvas.height)
    const {data} = pen.getImageData(0, 0, pen.canvas.width, pen.canvas.height)
    return btoa(Array.from(data, byte => String.fromCharCode(byte)).join(""))
})"""


class Tab:
    def __init__(self, commands, replies):
        self.commands, self.replies, self.unread, self.count = commands, replies, b"", 0
        self.session = {}
        target = self.call("Target.createTarget", url="about:blank")
        attached = self.call("Target.attachToTarget", flatten=True, **target)
        self.session = {"sessionId": attached["sessionId"]}

    def call(self, method, **params):
        self.count += 1
        session = {} if method.startswith("Browser.") else self.session
        command = {"id": self.count, "method": method, "params": params, **session}
        os.write(self.commands, json.dumps(command).encode() + b"\0")
        while True:
            while b"\0" not in self.unread:
                self.unread += os.read(self.replies, 1 << 20) or sys.exit("Chromium has gone")
            line, self.unread = self.unread.split(b"\0", 1)
            reply = json.loads(line)
            if reply.get("id") == self.count:
                assert "error" not in reply, reply
                return reply["result"]

    def run(self, script):
        reply = self.call(
            "Runtime.evaluate", expression=script, returnByValue=True, awaitPromise=True
        )
        assert "exceptionDetails" not in reply, reply
        return reply["result"].get("value")

    def wait_for(self, condition):
        deadline = time.monotonic() + 60
        while not self.run(condition):
            assert time.monotonic() < deadline, f"this never came true: {condition}"
            time.sleep(0.05)

    def visit(self, address):
        self.run("window.isOld = true")
        self.call("Page.navigate", url=address)
        self.wait_for("!window.isOld && !!document.getElementById('board')")
        self.settle()

    def reload(self):
        self.visit(self.run("location.href"))

    def settle(self):
        for _ in range(3):
            self.run("new Promise(requestAnimationFrame)")

    def press(self, *keys):
        for key in keys:
            for kind in ["keyDown", "keyUp"]:
                self.call("Input.dispatchKeyEvent", type=kind, key=key)

    def lose_graphics(self):
        self.run("""window.board = document.getElementById("board"); window.heard = []
            board.oncontextlost = board.oncontextrestored = event => { heard.push(event.type) }""")
        self.call("Browser.crashGpuProcess")
        self.wait_for("heard.includes('contextlost')")

    def wait_for_graphics(self):
        self.wait_for("""heard.includes("contextrestored") && [...document.querySelectorAll("canvas")]
            .every(canvas => !canvas.getContext("2d").isContextLost())""")

    def pictures(self):
        self.settle()
        return [base64.b64decode(picture) for picture in self.run(READ_CANVASES)]


@contextlib.contextmanager
def open_game(chromium, address):
    """First Harvest, with a farm in band 3, tile 9."""
    (their_commands, commands), (replies, their_replies) = os.pipe(), os.pipe()
    with tempfile.TemporaryDirectory(ignore_cleanup_errors=True) as profile:
        pipes = f'exec "$@" 3<&{their_commands} 4>&{their_replies}'
        process = subprocess.Popen(
            ["bash", "-c", pipes, "-", chromium, f"--user-data-dir={profile}", *FLAGS],
            pass_fds=[their_commands, their_replies],
            stderr=subprocess.DEVNULL,
        )
        os.close(their_commands)
        os.close(their_replies)
        try:
            tab = Tab(commands, replies)
            tab.visit(address)
            tab.run(f"localStorage.setItem('sliding-clouds', {json.dumps(SAVE)})")
            tab.reload()
            yield tab
        finally:
            process.terminate()
            process.wait()


def expect_same(pictures, right_ones):
    assert len(pictures) == len(right_ones)
    for index, (picture, right) in enumerate(zip(pictures, right_ones)):
        assert any(right) and len(picture) == len(right), f"canvas {index} is blank or resized"
        wrong = sum(a != b for a, b in zip(picture, right))
        assert wrong == 0, f"canvas {index} is wrong in {wrong} of its {len(right)} values"


def turns_after_a_reset_look_as_a_reload_draws_them(tab):
    tab.lose_graphics()
    tab.wait_for_graphics()
    tab.press("n", "n")
    tab.wait_for("board.ariaLabel.includes('Farm in band 3, tile 11')")
    pictures = tab.pictures()
    tab.reload()
    expect_same(pictures, tab.pictures())


def every_canvas_and_every_word_outlast_one_reset_after_another(tab):
    tab.press("]", "]", "ArrowLeft", "ArrowUp", "Enter")
    tab.run("document.querySelector('[aria-label=\"How to play\"]').click()")
    tab.wait_for("!!document.querySelector('.help canvas')")
    read_state = "[document.body.innerText, JSON.stringify(localStorage)]"
    pictures, state = tab.pictures(), tab.run(read_state)
    assert "Looking ahead to turn 2" in state[0] and "In band 2, tile 7, door south" in state[0]
    for _ in range(2):
        tab.lose_graphics()
        tab.wait_for_graphics()
        expect_same(tab.pictures(), pictures)
        assert tab.run(read_state) == state


def what_is_first_drawn_while_the_graphics_are_gone_comes_right(tab):
    tab.lose_graphics()
    tab.press("n", "2")
    tab.wait_for_graphics()
    pictures = tab.pictures()
    tab.reload()
    tab.press("2")
    expect_same(pictures, tab.pictures())


TESTS = [
    turns_after_a_reset_look_as_a_reload_draws_them,
    every_canvas_and_every_word_outlast_one_reset_after_another,
    what_is_first_drawn_while_the_graphics_are_gone_comes_right,
]


class QuietHandler(http.server.SimpleHTTPRequestHandler):
    def log_message(self, *_):
        pass


def main():
    chromium = os.environ.get("CHROME_PATH") or shutil.which("chromium")
    if not chromium:
        with open(os.environ["SKIP_FILE"], "w") as reason:
            reason.write("It needs Chromium, on PATH or at CHROME_PATH.")
        return

    signal.signal(signal.SIGALRM, lambda *_: sys.exit("Chromium has stopped answering"))
    signal.alarm(300)
    handler = functools.partial(QuietHandler, directory=os.environ["SITE"])
    server = http.server.ThreadingHTTPServer(("127.0.0.1", 0), handler)
    threading.Thread(target=server.serve_forever, daemon=True).start()
    for test in TESTS:
        print(test.__name__, flush=True)
        with open_game(chromium, f"http://127.0.0.1:{server.server_port}/") as tab:
            test(tab)


main()
