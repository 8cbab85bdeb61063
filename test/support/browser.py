"""Serves the built site, and drives it in a headless Chromium through the DevTools pipe."""
import contextlib
import http.server
import json
import os
import pathlib
import shutil
import subprocess
import tempfile
import threading
import time

HERE = pathlib.Path(__file__).parent
PATIENCE_SECONDS = 30

# The site has to work in any folder of its host.
FOLDER = "/toys/pole/"


def wait_for(what, ask):
    """Asks until the answer is true, so that a slow machine only takes longer."""
    deadline = time.monotonic() + PATIENCE_SECONDS
    while not (answer := ask()):
        if time.monotonic() > deadline:
            raise SystemExit(f"gave up waiting for {what}")
        time.sleep(0.05)
    return answer


class Site(http.server.SimpleHTTPRequestHandler):
    is_down = False
    holdups = []

    def __init__(self, *args):
        super().__init__(*args, directory=os.environ["SITE"])

    def do_GET(self):
        if "/assets/" in self.path:
            for holdup in list(self.holdups):
                holdup()
        if self.is_down:
            self.send_error(503)
        elif self.path.startswith(FOLDER):
            self.path = self.path.replace(FOLDER, "/", 1)
            with contextlib.suppress(ConnectionError):  # The page may have given up on it.
                super().do_GET()
        else:
            self.send_error(404)

    def translate_path(self, path):
        return str(HERE / "recorder.js") if path == "/recorder.js" else super().translate_path(path)

    def log_message(self, *_):
        pass


@contextlib.contextmanager
def site_down():
    Site.is_down = True
    try:
        yield
    finally:
        Site.is_down = False


@contextlib.contextmanager
def downloads_held():
    """Any of the page's scripts that's asked for in here waits until the end."""
    is_over = threading.Event()
    with before_downloads(is_over.wait):
        yield
    is_over.set()


def downloads_slowed(seconds):
    return before_downloads(lambda: time.sleep(seconds))


@contextlib.contextmanager
def before_downloads(holdup):
    Site.holdups.append(holdup)
    try:
        yield
    finally:
        Site.holdups.remove(holdup)


class Tab:
    def __init__(self, chromium, address):
        """Opens a blank tab. `address` is the page's."""
        self.chromium, self.address, self.session, self.last_id = chromium, address, {}, 0
        target = self.call("Target.createTarget", url="about:blank")
        self.session = self.call("Target.attachToTarget", flatten=True, **target)
        self.call("Page.enable")
        self.call("Page.addScriptToEvaluateOnNewDocument", source=(HERE / "tap.js").read_text())

        # With this the pole starts out still, on C.
        still = {"name": "prefers-reduced-motion", "value": "reduce"}
        self.call("Emulation.setEmulatedMedia", features=[still])

    def visit(self):
        self.call("Page.navigate", url=self.address)
        wait_for("the page", lambda: self.ask("!!document.querySelector('.pole')"))

    def another(self):
        return Tab(self.chromium, self.address)

    def call(self, method, **params):
        self.last_id += 1
        request = {"id": self.last_id, "method": method, "params": params, **self.session}
        self.chromium.stdin.write(json.dumps(request).encode() + b"\0")
        self.chromium.stdin.flush()
        while (reply := self.read_message()).get("id") != self.last_id:
            pass
        if "error" in reply or "exceptionDetails" in reply["result"]:
            raise SystemExit(f"{method} failed: {reply}")
        return reply["result"]

    def read_message(self):
        message, pipe = bytearray(), self.chromium.stdout
        while not message.endswith(b"\0"):
            waiting = pipe.peek()
            if not waiting:
                raise SystemExit("Chromium stopped")
            message += pipe.read(waiting.find(b"\0") + 1 or len(waiting))
        return json.loads(message[:-1])

    def ask(self, script):
        options = {"returnByValue": True, "awaitPromise": True}
        return self.call("Runtime.evaluate", expression=script, **options)["result"].get("value")

    @contextlib.contextmanager
    def replacing(self, name, script):
        """Replaces a part of the browser's API for a while."""
        self.ask(f"void (globalThis.replaced = {name}, {name} = {script})")
        yield
        self.ask(f"void ({name} = replaced)")

    def shows(self, text):
        return text in self.ask("document.body.innerText")

    def once_still(self, look):
        """Gives what `look` sees, once that has stopped changing."""
        def look_twice():
            before = look()
            time.sleep(0.2)
            return look() == before and before

        return wait_for("the page to be still", look_twice)

    def middle_of(self, selector, text=""):
        """Waits for an element that's enabled and has this text, and gives its middle."""
        return wait_for(f"{selector} {text}", lambda: self.ask(f"""
            [...document.querySelectorAll({json.dumps(selector)})]
              .filter(it => !it.disabled && it.textContent.includes({json.dumps(text)}))
              .map(it => it.getBoundingClientRect())
              .map(box => ({{ x: box.x + box.width / 2, y: box.y + box.height / 2 }}))[0]"""))

    # These are a person's presses. A script's own click() wouldn't let the sound start.
    def click(self, label):
        point = self.middle_of("button", label)
        for kind in ["mousePressed", "mouseReleased"]:
            self.call("Input.dispatchMouseEvent", type=kind, button="left", clickCount=1, **point)

    def touch(self, selector):
        point = self.middle_of(selector)
        self.call("Input.dispatchTouchEvent", type="touchStart", touchPoints=[point])
        self.call("Input.dispatchTouchEvent", type="touchEnd", touchPoints=[])

    def key(self, kind, key, **more):
        """Half of a key's press. A key is a small letter, or a name such as ArrowUp."""
        code = f"Key{key.upper()}" if len(key) == 1 else key
        self.call("Input.dispatchKeyEvent", type=kind, key=key, code=code, **more)

    def press(self, key, **more):
        self.key("keyDown", key, **more)
        self.key("keyUp", key)


@contextlib.contextmanager
def open_tab(program):
    """Opens the page in a new browser, which nobody has yet allowed to make a sound."""
    server = http.server.ThreadingHTTPServer(("127.0.0.1", 0), Site)
    threading.Thread(target=server.serve_forever, daemon=True).start()
    with tempfile.TemporaryDirectory(ignore_cleanup_errors=True) as profile:
        flags = [
            "--headless", "--mute-audio", "--remote-debugging-pipe", "--window-size=1280,1000",
            "--autoplay-policy=document-user-activation-required", f"--user-data-dir={profile}",
            "--disable-background-networking", "--disable-dev-shm-usage",
            # Otherwise a rounded corner's pixels depend on how much was last repainted.
            "--disable-partial-raster",
        ]
        if os.geteuid() == 0:
            flags.append("--no-sandbox")  # Chromium's sandbox doesn't run as root.

        # Chromium reads its pipe from descriptor 3, and writes to 4.
        command = ["sh", "-c", 'exec "$@" 3<&0 4>&1 >/dev/null 2>&1', "sh", program, *flags]
        with subprocess.Popen(command, stdin=subprocess.PIPE, stdout=subprocess.PIPE) as chromium:
            try:
                tab = Tab(chromium, f"http://127.0.0.1:{server.server_port}{FOLDER}")
                tab.visit()
                yield tab
            finally:
                chromium.terminate()
                server.shutdown()


def run_checks(*checks):
    """Gives each check a new browser."""
    names = [os.environ.get("CHROME"), os.environ.get("CHROME_PATH")]
    names += ["chromium", "chromium-browser", "google-chrome", "chrome-headless-shell"]
    program = next(filter(None, (name and shutil.which(name) for name in names)), None)
    if not program:
        raise SystemExit("This needs Chromium, on PATH or in CHROME_PATH.")

    for check in checks:
        print(check.__name__.replace("_", " "), flush=True)
        with open_tab(program) as tab:
            check(tab)
