"""Plays the built page in a real Chromium, for the failures that a page test can't cause."""
import contextlib
import fcntl
import functools
import http.server
import json
import os
import select
import shutil
import subprocess
import tempfile
import threading
import time

PATIENCE = 60  # Seconds. Nothing takes nearly that long unless the machine is very busy.


def expect(read, wanted):
    """Waits until `read` gives what's wanted, and fails if it doesn't."""
    deadline = time.monotonic() + PATIENCE
    while (seen := read()) != wanted:
        assert time.monotonic() < deadline, f"expected {wanted!r}, but saw {seen!r}"
        time.sleep(0.1)


class QuietHandler(http.server.SimpleHTTPRequestHandler):
    def log_message(self, *_):
        pass


@contextlib.contextmanager
def open_browser(*flags):
    """Serves the site, and starts a browser that has never seen it."""
    handler = functools.partial(QuietHandler, directory=os.environ["SITE"])
    with http.server.ThreadingHTTPServer(("127.0.0.1", 0), handler) as server:
        threading.Thread(target=server.serve_forever, daemon=True).start()
        with tempfile.TemporaryDirectory(ignore_cleanup_errors=True) as profile:
            browser = Browser(f"http://127.0.0.1:{server.server_port}", profile, flags)
            try:
                yield browser
            finally:
                browser.quit()
                server.shutdown()


class Browser:
    def __init__(self, origin, profile, flags):
        self.origin, self.profile, self.flags = origin, profile, flags
        self.start()

    def start(self):
        program = os.environ.get("CHROME") or os.environ.get("CHROME_PATH") or shutil.which("chromium")
        their_input, self.commands = os.pipe()
        self.replies, their_output = os.pipe()

        # Chromium takes DevTools commands on descriptor 3, and answers on 4.
        def connect():
            ends = [fcntl.fcntl(end, fcntl.F_DUPFD, 5) for end in (their_input, their_output)]
            os.dup2(ends[0], 3)
            os.dup2(ends[1], 4)

        self.process = subprocess.Popen(
            [program, "--headless", "--no-sandbox", "--remote-debugging-pipe",
             f"--user-data-dir={self.profile}", *self.flags],
            preexec_fn=connect, close_fds=False, stdout=subprocess.DEVNULL, stderr=subprocess.DEVNULL)
        os.close(their_input)
        os.close(their_output)
        self.unread, self.last_id = b"", 0

    def quit(self):
        os.close(self.commands)
        try:
            self.process.wait(PATIENCE)
        finally:
            self.process.kill()
            os.close(self.replies)

    def call(self, method, session=None, **params):
        self.last_id += 1
        command = {"id": self.last_id, "method": method, "params": params}
        if session:
            command["sessionId"] = session
        os.write(self.commands, json.dumps(command).encode() + b"\0")
        while (reply := self.next_message()).get("id") != self.last_id:
            pass
        assert "error" not in reply, reply
        return reply["result"]

    def next_message(self):
        while b"\0" not in self.unread:
            assert select.select([self.replies], [], [], PATIENCE)[0], "Chromium didn't answer"
            more = os.read(self.replies, 1 << 20)
            assert more, "Chromium has quit"
            self.unread += more
        message, self.unread = self.unread.split(b"\0", 1)
        return json.loads(message)


class Tab:
    def __init__(self, browser):
        self.browser = browser
        self.target = browser.call("Target.createTarget", url="about:blank", newWindow=True)["targetId"]
        self.session = browser.call("Target.attachToTarget", targetId=self.target, flatten=True)["sessionId"]
        self.call("Emulation.setDeviceMetricsOverride", width=1280, height=800, deviceScaleFactor=1, mobile=False)
        self.load()

    def call(self, method, **params):
        return self.browser.call(method, self.session, **params)

    def load(self):
        self.run("window.isOldPage = true")
        self.call("Page.navigate", url=self.browser.origin)
        expect(lambda: self.run("!window.isOldPage && !!document.querySelector('#board')"), True)

    def close(self):
        self.browser.call("Target.closeTarget", targetId=self.target)

    def run(self, script):
        reply = self.call("Runtime.evaluate", expression=script, awaitPromise=True, returnByValue=True)
        assert "exceptionDetails" not in reply, reply
        return reply["result"].get("value")

    def texts(self, selector):
        return self.run(f"[...document.querySelectorAll({selector!r})].map(it => it.textContent)")

    def click(self, *targets):
        """Presses each of these buttons, which are given by "#id" or by their label."""
        for target in targets:
            expect(lambda: self.run(f"""{{
                const button = [...document.querySelectorAll('button:enabled')].find(
                    it => [`#${{it.id}}`, it.ariaLabel, it.textContent].includes({target!r}))
                button?.click()
                button ? 'a click' : {target!r} + ' missing'
            }}"""), "a click")

    def lay(self, start, end):
        """Lays the left tray's scoops on these squares, in order."""
        for square in range(start, end):
            self.click("#scoop-0-0", f"#square-{square}")

    def fire(self):
        self.click("#fire", "Skip")
