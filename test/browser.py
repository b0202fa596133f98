"""Drives a headless Chromium through its DevTools pipe, with a real mouse."""
import base64
import json
import os
import shutil
import subprocess
import sys
from pathlib import Path


class Browser:
    def __enter__(self):
        """Starts Chromium, or skips the whole script if there's none."""
        if not shutil.which("chromium"):
            Path(os.environ["SKIP_FILE"]).write_text("Chromium isn't installed")
            sys.exit()

        flags = ["--headless", "--remote-debugging-pipe", "--user-data-dir=profile"]
        if os.environ.get("STET_NO_BROWSER_SANDBOX") or os.geteuid() == 0:
            flags.append("--no-sandbox")

        # Chromium reads commands from descriptor 3 and answers on 4. It ends when 3 is closed.
        command = 'exec timeout 300 chromium "$@" 3<&0 4>&1 < /dev/null > /dev/null 2>&1'
        self.process = subprocess.Popen(
            ["sh", "-c", command, "sh", *flags], stdin=subprocess.PIPE, stdout=subprocess.PIPE
        )
        self.calls, self.unread, self.session = 0, b"", {}
        target = self.call("Target.createTarget", url="about:blank")
        self.session = self.call("Target.attachToTarget", **target, flatten=True)
        self.call("Page.enable")
        return self

    def __exit__(self, *_):
        self.process.stdin.close()
        self.process.wait()

    def receive(self, is_wanted):
        while True:
            while b"\0" not in self.unread:
                more = self.process.stdout.read1()
                assert more, "Chromium has gone"
                self.unread += more
            message, self.unread = self.unread.split(b"\0", 1)
            if is_wanted(message := json.loads(message)):
                return message

    def send(self, method, **params):
        self.calls += 1
        message = {"id": self.calls, "method": method, "params": params, **self.session}
        self.process.stdin.write(json.dumps(message).encode() + b"\0")
        self.process.stdin.flush()

    def call(self, method, **params):
        self.send(method, **params)
        answer = self.receive(lambda message: message.get("id") == self.calls)
        assert "result" in answer, answer
        return answer["result"]

    def open(self, path, width, height):
        size = {"width": width, "height": height, "deviceScaleFactor": 1, "mobile": False}
        self.call("Emulation.setDeviceMetricsOverride", **size)
        self.send("Page.navigate", url=path.absolute().as_uri())
        self.receive(lambda message: message.get("method") == "Page.loadEventFired")

    def evaluate(self, source):
        run = self.call("Runtime.evaluate", expression=source, returnByValue=True, awaitPromise=True)
        assert "exceptionDetails" not in run, run
        return run["result"].get("value")

    def click(self, *points):
        """Clicks at each point, without waiting for the picture to change in between."""
        events = [
            {"type": kind, "x": x, "y": y, "button": "left", "clickCount": 1}
            for x, y in points
            for kind in ["mousePressed", "mouseReleased"]
        ]
        for event in events[:-1]:
            self.send("Input.dispatchMouseEvent", **event)
        self.call("Input.dispatchMouseEvent", **events[-1])

    def screenshot(self, x, y, width, height):
        clip = {"x": x, "y": y, "width": width, "height": height, "scale": 1}
        return base64.b64decode(self.call("Page.captureScreenshot", clip=clip)["data"])
