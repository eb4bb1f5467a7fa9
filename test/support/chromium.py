"""Serves the built site on the loopback address, and opens it in a real Chromium."""
import functools
import http.server
import json
import os
import shutil
import subprocess
import tempfile
import threading
import time

PROGRAM = os.environ.get("CHROME_PATH") or shutil.which("chromium")

# Finds the controls that have a name, in the dialog that's in front, or on the page if there's none.
# A name is the start of a label, as in "b5, height 5" or "Day 3: …", or else the first line of words.
FIND_BUTTONS = """(name => {
    const scope = [...document.querySelectorAll('dialog:modal')].at(-1) ?? document;
    const nameOf = button => button.ariaLabel?.split(/[,:]/)[0] ?? button.innerText.trim().split('\\n')[0];
    return [...scope.querySelectorAll('button, summary')].filter(button => nameOf(button) == name);
})"""


class Server(http.server.ThreadingHTTPServer):
    """Can hold back the worker's script, or refuse it."""

    def __init__(self):
        handler = functools.partial(Handler, directory=os.environ["SITE"])
        super().__init__(("127.0.0.1", 0), handler)
        self.has_worker = True
        self.was_asked_for_worker = False
        self.may_send_worker = threading.Event()
        self.may_send_worker.set()
        self.url = f"http://127.0.0.1:{self.server_port}/"
        threading.Thread(target=self.serve_forever, daemon=True).start()

    def close(self):
        self.may_send_worker.set()
        self.shutdown()
        self.server_close()


class Handler(http.server.SimpleHTTPRequestHandler):
    def do_GET(self):
        if "worker" in self.path:
            self.server.was_asked_for_worker = True
            self.server.may_send_worker.wait()
            if not self.server.has_worker:
                return self.send_error(404)
        super().do_GET()

    def end_headers(self):
        self.send_header("Cache-Control", "no-store")
        super().end_headers()

    def log_message(self, *_):
        pass


class Tab:
    """Speaks the DevTools protocol, which Chromium reads from file 3 and answers on file 4."""

    def __init__(self, extra_flags=()):
        self.profile = tempfile.TemporaryDirectory(ignore_cleanup_errors=True)
        flags = ["--headless", "--remote-debugging-pipe", "--disable-background-networking",
                 "--window-size=1280,800", f"--user-data-dir={self.profile.name}", *extra_flags]
        if os.geteuid() == 0:
            flags.append("--no-sandbox")  # Chromium has none for root, as in Stet's page tests.
        self.process = subprocess.Popen(
            ["sh", "-c", 'exec "$@" 3<&0 4>&1 >/dev/null 2>&1', "sh", PROGRAM, *flags],
            stdin=subprocess.PIPE, stdout=subprocess.PIPE)
        self.last_id = 0
        self.times_asked_to_stay = 0
        self.session = {}
        target = self.call("Target.createTarget", url="about:blank")
        self.session = self.call("Target.attachToTarget", flatten=True, **target)
        self.call("Emulation.setFocusEmulationEnabled", enabled=True)
        self.call("Page.enable")

    def close(self):
        # Chromium ends when its pipe is closed.
        self.process.communicate(timeout=60)
        self.profile.cleanup()

    def call(self, method, **params):
        sent = self.send(method, **params)
        while (reply := self.receive()).get("id") != sent:
            # If the browser asks before the page is left, this stays.
            if reply.get("method") == "Page.javascriptDialogOpening":
                self.times_asked_to_stay += 1
                self.send("Page.handleJavaScriptDialog", accept=False)
        assert "result" in reply, reply
        return reply["result"]

    def send(self, method, **params):
        self.last_id += 1
        request = {"id": self.last_id, "method": method, "params": params, **self.session}
        self.process.stdin.write(json.dumps(request).encode() + b"\0")
        self.process.stdin.flush()
        return self.last_id

    def receive(self):
        message = bytearray()
        while (byte := self.process.stdout.read(1)) != b"\0":
            assert byte, "Chromium has ended"
            message += byte
        return json.loads(message)

    def evaluate(self, code):
        reply = self.call(
            "Runtime.evaluate", expression=code, returnByValue=True, awaitPromise=True, userGesture=True)
        assert "exceptionDetails" not in reply, reply
        return reply["result"].get("value")

    def visit(self, url):
        # The last visit's board mustn't be taken for the new one.
        self.evaluate("document.querySelector('.board')?.remove()")
        self.call("Page.navigate", url=url)
        self.wait_for(".board")

    def set_high_contrast(self, is_on):
        feature = {"name": "forced-colors", "value": "active" if is_on else "none"}
        self.call("Emulation.setEmulatedMedia", features=[feature])

    def reduce_motion(self):
        feature = {"name": "prefers-reduced-motion", "value": "reduce"}
        self.call("Emulation.setEmulatedMedia", features=[feature])

    def set_window(self, width, height, type_size):
        """The type's size is the default that a person chooses in the browser's settings."""
        self.call("Page.setFontSizes", fontSizes={"standard": type_size})
        self.call("Emulation.setDeviceMetricsOverride", width=width, height=height, deviceScaleFactor=1, mobile=False)

    def wait_for(self, selector):
        self.wait_until(f"document.querySelector({selector!r}) != null")

    def wait_until(self, condition):
        deadline = time.monotonic() + 60
        while not self.evaluate(condition):
            assert time.monotonic() < deadline, f"it never came true that {condition}"
            time.sleep(0.05)

    def wait_for_button(self, name, is_enabled=True):
        """Waits until just one button has this name, and it's on or off."""
        state = "!found[0].disabled" if is_enabled else "found[0].disabled"
        self.wait_until(f"(found => found.length == 1 && {state})({FIND_BUTTONS}({name!r}))")

    def press(self, *names):
        """Presses each of these buttons in turn, once it can be pressed."""
        for name in names:
            self.wait_for_button(name)
            self.evaluate(f"{FIND_BUTTONS}({name!r})[0].click()")
            self.evaluate("new Promise(requestAnimationFrame)")

    def focus(self, name):
        self.evaluate(f"{FIND_BUTTONS}({name!r})[0].focus()")

    def texts(self, selector):
        return self.evaluate(f"[...document.querySelectorAll({selector!r})].map(e => e.innerText)")

    def labels(self, selector):
        return self.evaluate(f"[...document.querySelectorAll({selector!r})].map(e => e.ariaLabel)")

    def backgrounds(self, selector):
        self.evaluate("document.getAnimations().forEach(transition => transition.finish())")
        return self.evaluate(
            f"[...document.querySelectorAll({selector!r})].map(e => getComputedStyle(e).background)")

    def are_in_front(self, selector):
        """Whether each match has nothing over its middle, not even a clear canvas."""
        return self.evaluate(f"""[...document.querySelectorAll({selector!r})].map(e => {{
            const box = e.getBoundingClientRect();
            e.style.pointerEvents = 'auto';
            return document.elementFromPoint(box.x + box.width / 2, box.y + box.height / 2) == e;
        }})""")

    def pixels(self, selector, width, height):
        """Photographs an element at this size, and returns its rows of (red, green, blue)."""
        box = self.evaluate(f"""(e => {{
            e.scrollIntoView({{block: 'center'}});
            const {{x, y, width, height}} = e.getBoundingClientRect();
            return {{x: x + scrollX, y: y + scrollY, width, height}};
        }})(document.querySelector({selector!r}))""")
        png = self.call("Page.captureScreenshot", clip={**box, "scale": width / box["width"]})["data"]
        levels = self.evaluate(f"""(async () => {{
            const bytes = Uint8Array.from(atob({png!r}), letter => letter.charCodeAt(0));
            const pen = new OffscreenCanvas({width}, {height}).getContext('2d');
            pen.drawImage(await createImageBitmap(new Blob([bytes])), 0, 0);
            return [...pen.getImageData(0, 0, {width}, {height}).data];
        }})()""")
        colors = [tuple(levels[at:at + 3]) for at in range(0, len(levels), 4)]
        return [colors[at:at + width] for at in range(0, len(colors), width)]
