# Opens the built page in Chromium, for the scripts beside this file.
import contextlib, functools, http.server, json, os, shutil, subprocess, sys, tempfile, threading, time

ESSENTIALS = ["Hot water", "Walk-in cooler", "Hood system", "Pest check", "Drains", "Other hazards"]
NOW_MS = 1799425200_000  # The page's clock stands at 10:20 am on 8 January 2027, in Chicago.
DAY_MS = 24 * 60 * 60 * 1000


class Tab:
    def __init__(self, chromium, profile):
        command = 'exec "$0" --headless --no-sandbox --remote-debugging-pipe --user-data-dir="$1"'
        self.process = subprocess.Popen(
            ["sh", "-c", command + " 3<&0 4>&1 </dev/null >/dev/null 2>&1", chromium, profile],
            stdin=subprocess.PIPE, stdout=subprocess.PIPE)
        self.calls, self.unread, self.session = 0, b"", {}

    # Goes to a new tab of the same browser. To come back to it later, set `session` to the result.
    def open(self, url):
        self.session = {}
        target = self.call("Target.createTarget", url="about:blank")
        self.session = self.call("Target.attachToTarget", flatten=True, **target)
        self.call("Page.enable")
        self.call("Emulation.setTimezoneOverride", timezoneId="America/Chicago")
        self.call("Page.addScriptToEvaluateOnNewDocument", source=f"Date.now = () => {NOW_MS}")
        self.call("Page.navigate", url=url)
        return self.session

    def call(self, method, **params):
        self.calls += 1
        request = {"id": self.calls, "method": method, "params": params, **self.session}
        self.process.stdin.write(json.dumps(request).encode() + b"\0")
        self.process.stdin.flush()
        while True:
            while b"\0" not in self.unread:
                self.unread += self.process.stdout.read1() or sys.exit("Chromium has gone")
            text, self.unread = self.unread.split(b"\0", 1)
            reply = json.loads(text)
            if reply.get("id") == self.calls:
                return reply["result"] if "result" in reply else sys.exit(f"{method}: {reply}")

    def run(self, script):
        return self.call("Runtime.evaluate", expression=script, awaitPromise=True)["result"].get("value")

    def click(self, label):
        script = """(label => {
          const control = [...document.querySelectorAll("button, input")]
            .find(each => (each.ariaLabel ?? each.textContent).startsWith(label))
          control?.click()
          return control != null
        })(%s)""" % json.dumps(label)
        for _ in range(600):
            if self.run(script):
                return
            time.sleep(0.05)
        sys.exit(f"there's no {label} to click")

    def reload_at(self, now_ms):
        self.call("Page.addScriptToEvaluateOnNewDocument", source=f"Date.now = () => {now_ms}")
        self.call("Page.navigate", url=self.run("location.href"))

    def close(self):
        self.session = {}
        self.call("Browser.close")
        self.process.wait()


class Files(http.server.SimpleHTTPRequestHandler):
    def log_message(self, *_):
        pass


@contextlib.contextmanager
def open_page():
    chromium = os.environ.get("CHROME_PATH") or shutil.which("chromium")
    if not chromium:
        with open(os.environ["SKIP_FILE"], "w") as reason:
            reason.write("Chromium isn't on the PATH")
        sys.exit()

    files = functools.partial(Files, directory=os.environ["SITE"])
    server = http.server.ThreadingHTTPServer(("127.0.0.1", 0), files)
    threading.Thread(target=server.serve_forever, daemon=True).start()
    with tempfile.TemporaryDirectory(ignore_cleanup_errors=True) as profile:
        tab = Tab(chromium, profile)
        try:
            tab.open(f"http://127.0.0.1:{server.server_port}/")
            yield tab
        finally:
            tab.close()
