"""Shows the built site in a real Chromium, for what a page test can't do to a browser."""
import functools
import http.server
import json
import os
import select
import shutil
import subprocess
import sys
import tempfile
import threading
import time

# No wait should come near this many seconds, even on a busy machine.
PATIENCE = 60

# Where this is in the opening shot, in the frame's units of 1600 by 900.
ADAS_HEAD = (563, 829)

PAUSE_AT_ONCE = """
new MutationObserver((_, observer) => {
  const pause = document.querySelector(".controls button")
  if (pause) { observer.disconnect(); queueMicrotask(() => pause.click()) }
}).observe(document, { childList: true, subtree: true })
"""


class Site(http.server.SimpleHTTPRequestHandler):
    def do_GET(self):
        if self.path != "/lobby":
            return super().do_GET()
        self.send_response(200)
        self.send_header("Content-Type", "text/html")
        self.end_headers()
        self.wfile.write(b"<!doctype html>Another page")

    def log_message(self, *_):
        pass


class Cinema:
    """A browser with one tab, driven by the DevTools protocol."""

    def __init__(self, *flags):
        chromium = (
            os.environ.get("CHROME") or os.environ.get("CHROME_PATH") or shutil.which("chromium")
        )
        if not chromium:
            sys.exit("This needs Chromium, on PATH or in CHROME_PATH.")

        site = functools.partial(Site, directory=os.environ["SITE"])
        self.server = http.server.ThreadingHTTPServer(("127.0.0.1", 0), site)
        threading.Thread(target=self.server.serve_forever, daemon=True).start()
        self.address = f"http://127.0.0.1:{self.server.server_port}/"

        # Chromium reads commands from descriptor 3, answers on 4, and quits when they close.
        self.profile = tempfile.TemporaryDirectory(ignore_cleanup_errors=True)
        self.browser = subprocess.Popen(
            ["sh", "-c", 'exec "$@" 3<&0 4>&1 </dev/null >/dev/null 2>&1', "sh", chromium]
            + ["--headless", "--no-sandbox", "--remote-debugging-pipe"]
            + ["--disable-background-networking", f"--user-data-dir={self.profile.name}", *flags],
            stdin=subprocess.PIPE,
            stdout=subprocess.PIPE,
            bufsize=0,
        )
        self.unread, self.last_id, self.events = b"", 0, set()
        self.tab = self.open_tab()
        self.session = self.tell_browser("Target.attachToTarget", targetId=self.tab, flatten=True)
        self.tell("Page.enable")
        self.tell(
            "Emulation.setDeviceMetricsOverride",
            width=900, height=600, deviceScaleFactor=1, mobile=False,
        )

    def __enter__(self):
        return self

    def __exit__(self, *_):
        self.browser.stdin.close()
        try:
            self.browser.wait(10)
        except subprocess.TimeoutExpired:
            self.browser.kill()
        self.server.shutdown()
        self.profile.cleanup()

    def receive(self):
        while b"\0" not in self.unread:
            assert select.select([self.browser.stdout], [], [], PATIENCE)[0], "Chromium is silent"
            more = self.browser.stdout.read(1 << 20)
            assert more, "Chromium has quit"
            self.unread += more
        line, self.unread = self.unread.split(b"\0", 1)
        message = json.loads(line)
        if "method" in message:
            self.events.add(message["method"])
        return message

    def exchange(self, command):
        self.last_id += 1
        self.browser.stdin.write(json.dumps({"id": self.last_id, **command}).encode() + b"\0")
        while (answer := self.receive()).get("id") != self.last_id:
            pass
        return answer

    def send(self, command):
        deadline = time.monotonic() + PATIENCE
        while "error" in (answer := self.exchange(command)):
            # For a moment after it has announced a new page, Chromium takes no commands for it.
            is_early = answer["error"]["message"] == "Not attached to an active page"
            assert is_early and time.monotonic() < deadline, (command, answer)
            time.sleep(0.05)
        return answer["result"]

    def tell_browser(self, method, **params):
        return self.send({"method": method, "params": params})

    def tell(self, method, **params):
        return self.send({"method": method, "params": params, **self.session})

    def open_tab(self):
        return self.tell_browser("Target.createTarget", url="about:blank")["targetId"]

    def ask(self, script):
        answer = self.tell(
            "Runtime.evaluate", expression=script, returnByValue=True, awaitPromise=True
        )
        assert "exceptionDetails" not in answer, answer
        return answer["result"].get("value")

    def wait_until(self, script, seconds=PATIENCE):
        deadline = time.monotonic() + seconds
        while not self.ask(script):
            assert time.monotonic() < deadline, f"{script} never came true: {self.words()!r}"
            time.sleep(0.05)

    def words(self):
        return self.ask("document.body.innerText")

    def wait_for_words(self, words, seconds=PATIENCE):
        self.wait_until(f"document.body?.innerText.includes({json.dumps(words)})", seconds)

    def open_film(self):
        """Comes to the film from another page, and pauses it on its opening shot."""
        self.navigate("Page.navigate", url=self.address + "lobby")
        self.tell("Page.addScriptToEvaluateOnNewDocument", source=PAUSE_AT_ONCE)
        self.navigate("Page.navigate", url=self.address)
        self.wait_for_words("Play")
        self.ask("var is_same_film = true")

    def switch_tabs(self):
        self.open_tab()
        self.wait_until("document.hidden")

    def switch_back(self):
        self.tell_browser("Target.activateTarget", targetId=self.tab)
        self.wait_until("!document.hidden")

    def navigate(self, method, **params):
        self.events.clear()
        self.tell(method, **params)
        while "Page.frameNavigated" not in self.events:
            self.receive()

    def go_through_history(self, steps):
        history = self.tell("Page.getNavigationHistory")
        entry = history["entries"][history["currentIndex"] + steps]
        self.navigate("Page.navigateToHistoryEntry", entryId=entry["id"])

    def return_to_film(self, steps):
        self.go_through_history(steps)
        assert self.ask("window.is_same_film"), "the browser didn't keep the page"

    def go_back(self):
        self.go_through_history(-1)

    def go_forward(self):
        self.return_to_film(1)

    def on_page(self, x, y):
        """Where a spot of the frame is in the window."""
        box = self.ask("document.querySelector('canvas').getBoundingClientRect().toJSON()")
        scale = box["height"] / 900
        return {"x": box["x"] + x * scale, "y": box["y"] + y * scale}

    def click(self, label):
        buttons = "[...document.querySelectorAll('button')]"
        self.ask(f"{buttons}.find(button => button.innerText.trim() == '{label}').click()")

    def key(self, kind, key):
        code = key if len(key) > 1 else f"Key{key.upper()}"
        self.tell("Input.dispatchKeyEvent", type=kind, key=key, code=code)

    def press(self, key, times=1):
        for _ in range(times):
            self.key("keyDown", key)
            self.key("keyUp", key)
