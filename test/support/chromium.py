# Opens the built site in Chromium, for the scripts in test/.
import contextlib, functools, http.server, json, os, shutil, subprocess, tempfile, threading, time

CTRL, SHIFT = 2, 8
KEY_CODES = {"Backspace": 8, "Tab": 9, "Escape": 27, "End": 35, "Home": 36, "ArrowLeft": 37}


class Tab:
    """A page in Chromium, driven by the DevTools protocol."""

    def __init__(self, chromium, url):
        self.chromium, self.last_id, self.unread = chromium, 0, b""
        self.session, self.events = {}, {}
        target = self.call("Target.createTarget", url=url)
        self.session = self.call("Target.attachToTarget", flatten=True, **target)
        self.call("Emulation.setFocusEmulationEnabled", enabled=True)
        self.expect("document.activeElement?.id", "typing")

    def call(self, method, **params):
        self.last_id += 1
        request = {"id": self.last_id, "method": method, "params": params, **self.session}
        self.chromium.stdin.write(json.dumps(request).encode() + b"\0")
        while True:
            while b"\0" not in self.unread:
                more = self.chromium.stdout.read(65536)
                assert more, "Chromium has gone"
                self.unread += more
            text, self.unread = self.unread.split(b"\0", 1)
            message = json.loads(text)
            assert "error" not in message, message
            if message.get("id") == self.last_id:
                return message["result"]
            self.events[message["method"]] = message["params"]

    def evaluate(self, code):
        return self.call("Runtime.evaluate", expression=code, returnByValue=True)["result"].get("value")

    def wait_until(self, condition):
        deadline = time.monotonic() + 30
        while not condition() and time.monotonic() < deadline:
            time.sleep(0.02)
            self.evaluate("0")  # Events are only read during a call.
        return condition()

    def expect(self, code, expected):
        assert self.wait_until(lambda: self.evaluate(code) == expected), (self.evaluate(code), expected)

    def press(self, key, held=0, **more):
        event = dict(key=key, modifiers=held, windowsVirtualKeyCode=KEY_CODES.get(key) or ord(key.upper()))
        text = key if len(key) == 1 and not held & CTRL else ""
        self.call("Input.dispatchKeyEvent", type="keyDown", text=text, **event, **more)
        self.call("Input.dispatchKeyEvent", type="keyUp", **event)

    def mouse(self, kind, x, y):
        self.call("Input.dispatchMouseEvent", type=kind, x=x, y=y, button="left", clickCount=1)

    def drop(self, data, x, y):
        for kind in ["dragEnter", "dragOver", "drop"]:
            self.call("Input.dispatchDragEvent", type=kind, x=x, y=y, data=data)


class QuietHandler(http.server.SimpleHTTPRequestHandler):
    def log_message(self, *_):
        pass


@contextlib.contextmanager
def open_site():
    handler = functools.partial(QuietHandler, directory=os.environ["SITE"])
    server = http.server.ThreadingHTTPServer(("127.0.0.1", 0), handler)
    threading.Thread(target=server.serve_forever, daemon=True).start()
    with tempfile.TemporaryDirectory(ignore_cleanup_errors=True) as profile:
        program = os.environ.get("CHROME_PATH") or shutil.which("chromium")
        flags = ["--headless", "--no-sandbox", "--window-size=1280,900", "--remote-debugging-pipe"]

        # The protocol goes over descriptors 3 and 4.
        command = ["sh", "-c", 'exec "$@" 3<&0 4>&1 >/dev/null 2>&1', "sh", program, *flags]
        with subprocess.Popen(
            [*command, f"--user-data-dir={profile}"], stdin=subprocess.PIPE, stdout=subprocess.PIPE, bufsize=0
        ) as chromium:
            try:
                yield Tab(chromium, f"http://127.0.0.1:{server.server_port}/")
            finally:
                chromium.terminate()
