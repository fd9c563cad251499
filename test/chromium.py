"""Drives the built site in a Chromium that slows a hidden tab's timers, as hers does. A page test's
`hide()` only tells the page that it's hidden.
"""
import contextlib
import functools
import http.server
import json
import shutil
import subprocess
import tempfile
import threading
import time

PROGRAM = shutil.which("chromium") or shutil.which("google-chrome")

# Chromium wakes a hidden tab once a second, and after five minutes once a minute. This brings the
# second of those forward.
FLAGS = [
    "--headless",
    "--no-sandbox",
    "--remote-debugging-pipe",
    "--window-size=1280,900",
    "--enable-features=IntensiveWakeUpThrottling:grace_period_seconds/10",
]


class QuietHandler(http.server.SimpleHTTPRequestHandler):
    def log_message(self, *_):
        pass


@contextlib.contextmanager
def open_page(site):
    handler = functools.partial(QuietHandler, directory=site)
    server = http.server.ThreadingHTTPServer(("127.0.0.1", 0), handler)
    threading.Thread(target=server.serve_forever, daemon=True).start()
    with server, tempfile.TemporaryDirectory(ignore_cleanup_errors=True) as profile:
        # It takes commands on descriptor 3, and answers on 4.
        shell = ["sh", "-c", 'exec "$@" 3<&0 4>&1 </dev/null >/dev/null 2>&1', "sh"]
        command = [*shell, PROGRAM, *FLAGS, f"--user-data-dir={profile}"]
        with subprocess.Popen(command, stdin=subprocess.PIPE, stdout=subprocess.PIPE) as browser:
            try:
                yield Page(browser, f"http://127.0.0.1:{server.server_port}/")
            finally:
                browser.terminate()


class Page:
    def __init__(self, browser, url):
        self.browser, self.calls, self.unread = browser, 0, b""
        self.other_tab = self.call("Target.createTarget", url="about:blank")
        self.tab = self.call("Target.createTarget", url=url)
        self.session = self.call("Target.attachToTarget", **self.tab, flatten=True)
        self.wait_for("document.querySelector('.search')")

    def call(self, method, session={}, **params):
        self.calls += 1
        request = {"id": self.calls, "method": method, "params": params, **session}
        self.browser.stdin.write(json.dumps(request).encode() + b"\0")
        self.browser.stdin.flush()
        while True:
            while b"\0" not in self.unread:
                more = self.browser.stdout.read1()
                assert more, "Chromium has stopped"
                self.unread += more
            text, self.unread = self.unread.split(b"\0", 1)
            if (reply := json.loads(text)).get("id") == self.calls:
                assert "result" in reply, reply
                return reply["result"]

    def run(self, script):
        reply = self.call("Runtime.evaluate", self.session, expression=script, returnByValue=True)
        assert "exceptionDetails" not in reply, reply
        return reply["result"].get("value")

    def wait_for(self, condition, seconds=60):
        deadline = time.monotonic() + seconds
        while not self.run(f"Boolean({condition})"):
            assert time.monotonic() < deadline, f"{condition} isn't so after {seconds:.0f} s"
            time.sleep(0.05)

    def hide(self):
        self.call("Target.activateTarget", **self.other_tab)
        self.wait_for("document.hidden")

    def show(self):
        self.call("Target.activateTarget", **self.tab)
        self.wait_for("!document.hidden")

    def reload(self):
        self.run("window.is_old = true; location.reload()")
        self.wait_for("!window.is_old && document.querySelector('.search')")

    def open_plan(self, text):
        self.run(f"""{{
            const files = new DataTransfer(), input = document.querySelector('input[type=file]')
            files.items.add(new File([{json.dumps(text)}], 'plan.json'))
            input.files = files.files
            input.dispatchEvent(new Event('change', {{ bubbles: true }}))
        }}""")
        self.wait_for("document.body.textContent.includes('Opened the file.')")

    def press_search(self):
        self.run("document.querySelector('.search').click()")

    def wait_for_button(self, label, seconds=60):
        self.wait_for(f"document.querySelector('.search').textContent.includes('{label}')", seconds)
