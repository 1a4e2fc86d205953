#!/usr/bin/env python3
"""Opens $PROGRAM's storyboards in Chromium, and measures how large they're shown."""
import json, os, pathlib, shutil, subprocess, sys

# How far the page scrolls, and the box of each panel's backing, in pixels.
MEASURE = """(() => {
  scrollTo(1e9, 1e9);
  const [sideways, down] = [scrollX, scrollY];
  scrollTo(0, 0);
  const panels = [...document.querySelectorAll('.panel > rect')].map(it => it.getBoundingClientRect().toJSON());
  return {sideways, down, panels, width: visualViewport.width, height: visualViewport.height};
})()"""


class Browser:
    """One tab, driven by the DevTools protocol over Chromium's descriptors 3 and 4."""

    def __init__(self, path):
        self.process = subprocess.Popen(
            ["sh", "-c", 'exec "$@" 3<&0 4>&1 </dev/null >/dev/null 2>&1', "sh", "timeout", "200", path,
             "--headless", "--no-sandbox", "--disable-gpu", "--disable-background-networking",
             "--remote-debugging-pipe", f"--user-data-dir={os.getcwd()}/profile"],
            stdin=subprocess.PIPE, stdout=subprocess.PIPE)
        self.unread, self.tab = b"", {}
        target = self.call("Target.createTarget", url="about:blank")
        self.tab = self.call("Target.attachToTarget", flatten=True, **target)
        self.call("Page.enable")

    def send(self, method, **params):
        message = {"id": 1, "method": method, "params": params, **self.tab}
        self.process.stdin.write(json.dumps(message).encode() + b"\0")
        self.process.stdin.flush()

    def receive(self):
        while b"\0" not in self.unread:
            self.unread += self.process.stdout.read1() or sys.exit("Chromium has stopped")
        message, self.unread = self.unread.split(b"\0", 1)
        return json.loads(message)

    def call(self, method, **params):
        self.send(method, **params)
        return next(message for message in iter(self.receive, None) if "id" in message)["result"]

    def open(self, file):
        self.send("Page.navigate", url=pathlib.Path(file).resolve().as_uri())
        while self.receive().get("method") != "Page.loadEventFired":
            pass

    def measure(self, width, height):
        self.call("Emulation.setDeviceMetricsOverride", width=width, height=height, deviceScaleFactor=1, mobile=False)
        return self.call("Runtime.evaluate", expression=MEASURE, returnByValue=True)["result"]["value"]

    def close(self):
        self.tab = {}
        self.send("Browser.close")
        self.process.wait()


def check(browser, arguments):
    subprocess.run([os.environ["PROGRAM"], *arguments.split(), "-o", "s.svg"], stdout=subprocess.DEVNULL, check=True)
    browser.open("s.svg")
    narrowest = min(panel["width"] for panel in browser.measure(1920, 1080)["panels"])
    assert narrowest >= 350, f"{arguments[:40]}: a panel is {narrowest:.0f} pixels wide"


chromium = shutil.which("chromium") or shutil.which("google-chrome")
if not chromium:
    pathlib.Path(os.environ["SKIP_FILE"]).write_text("Chromium isn't installed")
    sys.exit()

browser = Browser(chromium)
try:
    check(browser, "play 1" + " wait" * 40)
    check(browser, "solve 6 --size large --breath 1")
finally:
    browser.close()
