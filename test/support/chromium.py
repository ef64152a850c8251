"""Drives the built site in a real Chromium, for what a Stet test's tab can't do."""
import contextlib
import functools
import http.server
import json
import os
import shutil
import signal
import subprocess
import tempfile
import threading
import time

# The page's frames come only when a script asks for them, a quarter of a second apart. The
# software GPU draws nothing, and the news stays up.
HAND_CRANK = """
let waiting = [], now = 0;
window.requestAnimationFrame = callback => waiting.push(callback);
const setTimer = setTimeout;
window.setTimeout = (callback, delay) => setTimer(callback, delay > 5000 ? 1e9 : delay);
GPUQueue.prototype.submit = () => {};
window.runFrame = async () => {
  now += 250;
  for (const callback of waiting.splice(0)) callback(now);
  await new Promise(done => setTimeout(done));
};
"""


class QuietHandler(http.server.SimpleHTTPRequestHandler):
    def log_message(self, *_):
        pass


class Refused(Exception):
    pass


class Tab:
    def __init__(self, address, commands, replies):
        self.address, self.commands, self.replies = address, commands, replies
        self.session, self.sent, self.unread = None, 0, b""
        target = self.call("Target.createTarget", url="about:blank")["targetId"]
        self.session = self.call("Target.attachToTarget", targetId=target, flatten=True)["sessionId"]
        self.call("Page.enable")
        self.call("Page.addScriptToEvaluateOnNewDocument", source=HAND_CRANK)

    def call(self, method, **params):
        self.sent += 1
        message = {"id": self.sent, "method": method, "params": params}
        if self.session:
            message["sessionId"] = self.session
        os.write(self.commands, json.dumps(message).encode() + b"\0")
        while True:
            while b"\0" not in self.unread:
                more = os.read(self.replies, 1 << 16)
                assert more, "Chromium has gone"
                self.unread += more
            text, self.unread = self.unread.split(b"\0", 1)
            reply = json.loads(text)
            if reply.get("id") == self.sent:
                if "error" in reply:
                    raise Refused(reply)
                return reply["result"]

    def run(self, code):
        reply = self.call("Runtime.evaluate", expression=code, awaitPromise=True, returnByValue=True)
        assert "exceptionDetails" not in reply, reply
        return reply["result"].get("value")

    def wait_for(self, condition, seconds=60):
        deadline = time.monotonic() + seconds
        while True:
            # A question is refused while one page is giving way to another.
            with contextlib.suppress(Refused):
                if self.run(f"Boolean({condition})"):
                    return
            assert time.monotonic() < deadline, f"still false: {condition}"
            time.sleep(0.05)

    def visit(self, path="/"):
        self.call("Page.navigate", url=self.address + path)
        self.wait_for("document.readyState == 'complete'")

    def resize(self, width, height):
        self.call("Emulation.setDeviceMetricsOverride", width=width, height=height,
                  deviceScaleFactor=1, mobile=False)

    def press(self, key):
        for kind in ["keyDown", "keyUp"]:
            self.call("Input.dispatchKeyEvent", type=kind, key=key)

    def click(self, x, y):
        for kind in ["mousePressed", "mouseReleased"]:
            self.call("Input.dispatchMouseEvent", type=kind, x=x, y=y, button="left", clickCount=1)

    def figures(self):
        self.wait_for("document.querySelector('.readout')")
        return self.run("[...document.querySelectorAll('.readout dd')].map(dd => dd.textContent)")

    def play_to(self, year):
        self.figures()
        self.run(f"""(async () => {{
          while (document.querySelector('.readout dd').textContent < {year}) await runFrame();
        }})()""")


@contextlib.contextmanager
def open_tab():
    """A blank tab in a browser of its own, which can visit the site that SITE names."""
    program = os.environ.get("CHROME") or os.environ.get("CHROME_PATH") or shutil.which("chromium")
    handler = functools.partial(QuietHandler, directory=os.environ["SITE"])
    server = http.server.ThreadingHTTPServer(("127.0.0.1", 0), handler)
    threading.Thread(target=server.serve_forever, daemon=True).start()
    with tempfile.TemporaryDirectory(ignore_cleanup_errors=True) as profile:
        # Chromium reads its commands from descriptor 3, and replies on 4.
        browser = subprocess.Popen(
            ["sh", "-c", 'exec "$@" 3<&0 4>&1 </dev/null >/dev/null 2>&1', "sh", program,
             "--headless", "--no-sandbox", "--remote-debugging-pipe", f"--user-data-dir={profile}",
             "--enable-unsafe-webgpu", "--use-webgpu-adapter=swiftshader", "--use-angle=swiftshader",
             "--enable-features=Vulkan", "--use-vulkan=swiftshader",
             "--disable-background-networking"],
            stdin=subprocess.PIPE, stdout=subprocess.PIPE)

        # A page that hangs fails the script, since its replies then end.
        signal.signal(signal.SIGALRM, lambda *_: browser.kill())
        signal.alarm(600)
        try:
            address = f"http://127.0.0.1:{server.server_port}"
            yield Tab(address, browser.stdin.fileno(), browser.stdout.fileno())
        finally:
            browser.terminate()
            browser.wait()
