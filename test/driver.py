"""Drives the built page in Chromium, for the scripts beside it. It has no tests of its own."""
import functools
import http.server
import json
import os
import select
import shutil
import subprocess
import tempfile
import threading
import time
import unittest

# The GPU is drawn in software, beside other tests.
PATIENCE_SECONDS = 120


class QuietHandler(http.server.SimpleHTTPRequestHandler):
    def log_message(self, *_):
        pass


class Page(unittest.TestCase):
    """Opens the page in a new browser for each test, and talks to it by the DevTools protocol."""

    # JavaScript to run before the page's own.
    prelude = ""

    def setUp(self):
        handler = functools.partial(QuietHandler, directory=os.environ["SITE"])
        server = http.server.ThreadingHTTPServer(("127.0.0.1", 0), handler)
        threading.Thread(target=server.serve_forever, daemon=True).start()
        self.addCleanup(server.server_close)
        self.addCleanup(server.shutdown)

        profile = tempfile.mkdtemp()
        self.addCleanup(shutil.rmtree, profile, ignore_errors=True)
        chromium = os.environ.get("CHROME_PATH") or "chromium"
        flags = [
            "--headless",
            "--no-sandbox",
            "--disable-background-networking",
            "--remote-debugging-pipe",
            "--enable-unsafe-webgpu",
            "--enable-features=Vulkan",
            "--use-angle=swiftshader",
            "--use-vulkan=swiftshader",
            "--use-webgpu-adapter=swiftshader",
            f"--user-data-dir={profile}",
        ]

        # Chromium takes commands on descriptor 3, and answers on 4.
        self.browser = self.enterContext(subprocess.Popen(
            ["sh", "-c", 'exec "$@" 3<&0 4>&1 >/dev/null 2>&1', "sh", chromium, *flags],
            stdin=subprocess.PIPE, stdout=subprocess.PIPE, bufsize=0,
        ))
        self.addCleanup(self.browser.terminate)
        self.session, self.last_id, self.unread, self.messages = None, 0, b"", []
        target = self.call("Target.createTarget", url="about:blank")["targetId"]
        self.session = self.call("Target.attachToTarget", targetId=target, flatten=True)["sessionId"]
        self.call("Page.enable")
        self.call("Page.addScriptToEvaluateOnNewDocument", source=self.prelude)
        self.call("Emulation.setDeviceMetricsOverride",
                  width=640, height=1000, deviceScaleFactor=0.25, mobile=False)
        self.call("Page.navigate", url=f"http://127.0.0.1:{server.server_port}/")
        self.event("Page.loadEventFired")
        self.await_first_year()

    def await_first_year(self):
        self.wait_until(lambda: self.texts(".year") not in ([], ["Year 0"]))

    def send(self, method, **params):
        self.last_id += 1
        command = {"id": self.last_id, "method": method, "params": params}
        if self.session:
            command["sessionId"] = self.session
        self.browser.stdin.write(json.dumps(command).encode() + b"\0")
        return self.last_id

    def receive(self, key, value):
        deadline = time.monotonic() + PATIENCE_SECONDS
        while True:
            for message in self.messages:
                if message.get(key) == value:
                    self.messages.remove(message)
                    return message
            seconds = max(deadline - time.monotonic(), 0)
            ready, _, _ = select.select([self.browser.stdout], [], [], seconds)
            chunk = self.browser.stdout.read(65536) if ready else b""
            self.assertTrue(chunk, f"Chromium never sent {key} {value}")
            *whole, self.unread = (self.unread + chunk).split(b"\0")
            self.messages += map(json.loads, whole)

    def call(self, method, **params):
        reply = self.receive("id", self.send(method, **params))
        self.assertNotIn("error", reply)
        return reply["result"]

    def event(self, name):
        return self.receive("method", name)["params"]

    def evaluate(self, code):
        reply = self.call("Runtime.evaluate", expression=code, returnByValue=True, awaitPromise=True)
        self.assertNotIn("exceptionDetails", reply)
        return reply["result"].get("value")

    def wait_until(self, condition):
        deadline = time.monotonic() + PATIENCE_SECONDS
        while not condition():
            self.assertLess(time.monotonic(), deadline)
            time.sleep(0.1)

    def pass_frame(self):
        self.evaluate("new Promise(done => requestAnimationFrame(() => setTimeout(done)))")

    def texts(self, selector):
        return self.evaluate(f"[...document.querySelectorAll('{selector}')].map(e => e.textContent)")

    def mouse(self, kind, x, y, **more):
        self.call("Input.dispatchMouseEvent", type=kind, x=x, y=y, **more)

    def press_on_curve(self, key):
        self.evaluate("document.querySelector('.plot').focus()")
        for kind in ["keyDown", "keyUp"]:
            self.call("Input.dispatchKeyEvent", type=kind, key=key)
        self.pass_frame()

    def click(self, name):
        box = self.evaluate(f"""[...document.querySelectorAll('button')]
            .find(button => (button.ariaLabel ?? button.textContent) == '{name}')
            .getBoundingClientRect().toJSON()""")
        x, y = box["x"] + box["width"] / 2, box["y"] + box["height"] / 2
        for kind in ["mousePressed", "mouseReleased"]:
            self.mouse(kind, x, y, button="left", clickCount=1)
        self.pass_frame()


class SteppedPage(Page):
    """Frames come only when they're asked for, and the GPU is given nothing to draw."""

    prelude = """
        let waiting = [], frameTime = 0;
        window.requestAnimationFrame = callback => waiting.push(callback);
        GPURenderPassEncoder.prototype.draw = GPURenderPassEncoder.prototype.drawIndexed = () => {};
        window.passFrames = async (count, milliseconds) => {
            for (let k = 0; k < count; k++) {
                while (!waiting.length) await new Promise(done => setTimeout(done, 10));
                frameTime += milliseconds;
                waiting.splice(0).forEach(callback => callback(frameTime));
                await scheduler.postTask(() => {});
            }
        };
    """

    def await_first_year(self):
        self.pass_frames(2, 0)

    def pass_frame(self):
        self.pass_frames(1, 0)

    def pass_frames(self, count, milliseconds):
        self.evaluate(f"passFrames({count}, {milliseconds})")
