#!/usr/bin/env python3
# Prints each step of the built page in Chromium, and reads back every sheet. A page test can apply
# the print styles, but can't break the page into sheets.
import base64, functools, http.server, json, os, re, shutil, subprocess, sys, tempfile, threading, time, zlib

ESSENTIALS = ["Hot water", "Walk-in cooler", "Hood system", "Pest check", "Drains", "Other hazards"]
PAPERS = {"Letter": (8.5, 11), "A4 on its side": (11.7, 8.3)}
BEGUN_MS = 1799425200_000  # That's 10:20 am on 8 January 2027, in Chicago.


class Tab:
    def __init__(self, chromium, profile):
        command = 'exec "$0" --headless --no-sandbox --remote-debugging-pipe --user-data-dir="$1"'
        self.process = subprocess.Popen(
            ["sh", "-c", command + " 3<&0 4>&1 </dev/null >/dev/null 2>&1", chromium, profile],
            stdin=subprocess.PIPE, stdout=subprocess.PIPE)
        self.calls, self.unread, self.session = 0, b"", {}
        target = self.call("Target.createTarget", url="about:blank")
        self.session = self.call("Target.attachToTarget", flatten=True, **target)

    def call(self, method, **params):
        self.calls += 1
        request = {"id": self.calls, "method": method, "params": params, **self.session}
        self.process.stdin.write(json.dumps(request).encode() + b"\0")
        self.process.stdin.flush()
        while True:
            while b"\0" not in self.unread:
                self.unread += self.process.stdout.read1() or sys.exit("Chromium has gone")
            text, self.unread = self.unread.split(b"\0", 1)
            reply = json.loads(text)
            if reply.get("id") == self.calls:
                return reply["result"] if "result" in reply else sys.exit(f"{method}: {reply}")

    def run(self, script):
        return self.call("Runtime.evaluate", expression=script)["result"].get("value")

    def click(self, label):
        script = """(label => {
          const control = [...document.querySelectorAll("button, input")]
            .find(each => (each.ariaLabel ?? each.textContent).startsWith(label))
          control?.click()
          return control != null
        })(%s)""" % json.dumps(label)
        for _ in range(600):
            if self.run(script):
                return
            time.sleep(0.05)
        sys.exit(f"there's no {label} to click")

    def close(self):
        self.session = {}
        self.call("Browser.close")
        self.process.wait()


# The text of each sheet, without its spaces. This reads only the PDFs that Chromium writes.
def sheets_of(pdf):
    objects = dict(re.findall(rb"(\d+) 0 obj\n(.*?)\nendobj", pdf, re.S))

    def stream(key, owner):
        body = objects[re.search(key + rb" (\d+) 0 R", owner)[1]]
        return zlib.decompressobj().decompress(body.split(b"stream\n", 1)[1]).decode("latin-1")

    def letters(font):
        table = stream(rb"/ToUnicode", objects[font]).split("endcodespacerange")[1]
        found = {}
        for first, last, letter in re.findall(r"<(\w+)> (?:<(\w+)> )?<(\w+)>", table):
            for step in range(int(last or first, 16) - int(first, 16) + 1):
                found[int(first, 16) + step] = chr(int(letter[:4], 16) + step)
        return found

    for page in objects.values():
        if re.match(rb"<</Type /Page\b", page):
            fonts = {name.decode(): letters(font) for name, font in re.findall(rb"/(F\d+) (\d+) 0 R", page)}
            text = ""
            for name, glyphs in re.findall(r"/(F\d+) [\d.]+ Tf|<(\w+)> Tj", stream(rb"/Contents", page)):
                if name:
                    font = fonts[name]
                text += "".join(font.get(int(glyph, 16), "?") for glyph in re.findall("....", glyphs))
            yield "".join(text.split())


def check_every_step(tab, is_sample):
    most_sheets = 0
    for step in ["Rules", "Decision", "Follow-ups", "Checks"]:
        tab.click(step)
        for paper, (width, height) in PAPERS.items():
            pdf = tab.call("Page.printToPDF", paperWidth=width, paperHeight=height)["data"]
            for number, sheet in enumerate(sheets_of(base64.b64decode(pdf)), 1):
                most_sheets = max(most_sheets, number)
                where = f"sheet {number} of {step}, on {paper}"
                assert "8January2027at10:20" in sheet, f"{where} has no date: {sheet}"
                assert ("Sample" in sheet) == is_sample, f"{where} is wrongly labelled: {sheet}"
                assert is_sample or "sample" not in sheet, f"{where} speaks of a sample: {sheet}"
    assert most_sheets > 1, "nothing ran on to a second sheet"


class Files(http.server.SimpleHTTPRequestHandler):
    def log_message(self, *_):
        pass


chromium = os.environ.get("CHROME_PATH") or shutil.which("chromium")
if not chromium:
    with open(os.environ["SKIP_FILE"], "w") as reason:
        reason.write("Chromium isn't on the PATH")
    sys.exit()

files = functools.partial(Files, directory=os.environ["SITE"])
server = http.server.ThreadingHTTPServer(("127.0.0.1", 0), files)
threading.Thread(target=server.serve_forever, daemon=True).start()
with tempfile.TemporaryDirectory(ignore_cleanup_errors=True) as profile:
    tab = Tab(chromium, profile)
    try:
        tab.call("Page.enable")
        tab.call("Emulation.setTimezoneOverride", timezoneId="America/Chicago")
        tab.call("Page.addScriptToEvaluateOnNewDocument", source=f"Date.now = () => {BEGUN_MS}")
        tab.call("Page.navigate", url=f"http://127.0.0.1:{server.server_port}/")
        for control in [f"{name} passed" for name in ESSENTIALS] + ["Oven failed"]:
            tab.click(control)
        check_every_step(tab, is_sample=False)

        for control in ["Cold fryer, absent cook", "Replace it", "Oven failed"]:
            tab.click(control)
        check_every_step(tab, is_sample=True)

        tab.click("No hot water")  # That leaves a question open over the page.
        check_every_step(tab, is_sample=True)
    finally:
        tab.close()
