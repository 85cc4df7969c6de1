"""Opens the built site in a headless Chromium, and drives it by the DevTools protocol."""
import contextlib
import functools
import http.server
import json
import os
import shutil
import subprocess
import tempfile
import threading
import time

PATIENCE_SECONDS = 30


class Tab:
    def __init__(self, requests, replies):
        self.requests, self.replies, self.unread, self.last_id = requests, replies, b"", 0
        self.session = {}
        target = self.call("Target.createTarget", url="about:blank")
        self.session = self.call("Target.attachToTarget", flatten=True, **target)
        self.call("Page.enable")

    def call(self, method, **params):
        self.last_id += 1
        request = {"id": self.last_id, "method": method, "params": params, **self.session}
        self.requests.write(json.dumps(request).encode() + b"\0")
        self.requests.flush()
        while (reply := self.next_message()).get("id") != self.last_id:
            assert reply.get("method") != "Inspector.targetCrashed", "the tab crashed"
        assert "error" not in reply, reply
        return reply["result"]

    def next_message(self):
        while b"\0" not in self.unread:
            more = self.replies.read1()
            assert more, "Chromium has stopped"
            self.unread += more
        message, self.unread = self.unread.split(b"\0", 1)
        return json.loads(message)

    def evaluate(self, code):
        reply = self.call("Runtime.evaluate", expression=code, awaitPromise=True, returnByValue=True)
        assert "exceptionDetails" not in reply, reply
        return reply["result"].get("value")

    def wait_until(self, code, failure, meanwhile=lambda: None):
        deadline = time.monotonic() + PATIENCE_SECONDS
        while not self.evaluate(code):
            assert time.monotonic() < deadline, failure
            meanwhile()
            time.sleep(0.05)

    def press(self, key):
        for kind in ["keyDown", "keyUp"]:
            self.call("Input.dispatchKeyEvent", type=kind, key=key)

    def click(self, label):
        self.evaluate(
            f"[...document.querySelectorAll('button')].find(it => it.innerText == '{label}').click()"
        )


class QuietHandler(http.server.SimpleHTTPRequestHandler):
    def log_message(self, *_):
        pass


@contextlib.contextmanager
def open_site(script):
    """Gives a tab that shows the site, in which `script` has run before the page's own."""
    handler = functools.partial(QuietHandler, directory=os.environ["SITE"])
    with http.server.ThreadingHTTPServer(("127.0.0.1", 0), handler) as server, new_tab() as tab:
        threading.Thread(target=server.serve_forever, daemon=True).start()
        try:
            tab.call("Page.addScriptToEvaluateOnNewDocument", source=script)
            tab.call("Page.navigate", url=f"http://127.0.0.1:{server.server_port}/")
            tab.wait_until("!!document.getElementById('main-pad')", "the page wasn't drawn")
            tab.evaluate("document.getElementById('main-pad').focus()")
            yield tab
        finally:
            server.shutdown()


@contextlib.contextmanager
def new_tab():
    names = [os.environ.get("CHROME"), os.environ.get("CHROME_PATH"), "chromium", "google-chrome"]
    program = next(filter(None, (shutil.which(name) for name in names if name)), None)
    assert program, "Chromium isn't on PATH, or named by CHROME or CHROME_PATH"
    with tempfile.TemporaryDirectory(ignore_cleanup_errors=True) as profile:
        flags = ["--headless", "--mute-audio", "--remote-debugging-pipe", f"--user-data-dir={profile}"]
        flags += ["--disable-background-networking", "--disable-component-update", "--no-first-run"]
        flags.append("--autoplay-policy=document-user-activation-required")

        # This follows the choice that was made for Stet's own page tests.
        if os.environ.get("STET_NO_BROWSER_SANDBOX") == "1":
            flags.append("--no-sandbox")

        # It reads requests from descriptor 3, and replies on 4.
        command = ["sh", "-c", 'exec "$@" 3<&0 4>&1 </dev/null >/dev/null 2>&1', "sh", program, *flags]
        with subprocess.Popen(command, stdin=subprocess.PIPE, stdout=subprocess.PIPE) as browser:
            watchdog = threading.Timer(4 * PATIENCE_SECONDS, browser.kill)
            watchdog.start()
            try:
                yield Tab(browser.stdin, browser.stdout)
            finally:
                browser.terminate()
                browser.wait()
                watchdog.cancel()
