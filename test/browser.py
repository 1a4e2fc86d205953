#!/usr/bin/env python3
"""Opens $PROGRAM's storyboards in Chromium, and measures how large they're shown."""
import json, os, pathlib, re, shutil, subprocess, sys

# How far the page scrolls, and the box of each panel's backing, in pixels.
MEASURE = """(() => {
  scrollTo(1e9, 1e9);
  const [sideways, down] = [scrollX, scrollY];
  scrollTo(0, 0);
  const panels = [...document.querySelectorAll('.panel > rect')].map(it => it.getBoundingClientRect().toJSON());
  return {sideways, down, panels, width: visualViewport.width, height: visualViewport.height};
})()"""


class Browser:
    """One tab, driven by the DevTools protocol over Chromium's descriptors 3 and 4."""

    def __init__(self, path):
        self.process = subprocess.Popen(
            ["sh", "-c", 'exec "$@" 3<&0 4>&1 </dev/null >/dev/null 2>&1', "sh", "timeout", "200", path,
             "--headless", "--no-sandbox", "--disable-gpu", "--disable-background-networking",
             "--remote-debugging-pipe", f"--user-data-dir={os.getcwd()}/profile"],
            stdin=subprocess.PIPE, stdout=subprocess.PIPE)
        self.unread, self.tab = b"", {}
        target = self.call("Target.createTarget", url="about:blank")
        self.tab = self.call("Target.attachToTarget", flatten=True, **target)
        self.call("Page.enable")

    def send(self, method, **params):
        message = {"id": 1, "method": method, "params": params, **self.tab}
        self.process.stdin.write(json.dumps(message).encode() + b"\0")
        self.process.stdin.flush()

    def receive(self):
        while b"\0" not in self.unread:
            self.unread += self.process.stdout.read1() or sys.exit("Chromium has stopped")
        message, self.unread = self.unread.split(b"\0", 1)
        return json.loads(message)

    def call(self, method, **params):
        self.send(method, **params)
        return next(message for message in iter(self.receive, None) if "id" in message)["result"]

    def open(self, file):
        self.send("Page.navigate", url=pathlib.Path(file).resolve().as_uri())
        while self.receive().get("method") != "Page.loadEventFired":
            pass

    def measure(self, width, height):
        self.call("Emulation.setDeviceMetricsOverride", width=width, height=height, deviceScaleFactor=1, mobile=False)
        return self.call("Runtime.evaluate", expression=MEASURE, returnByValue=True)["result"]["value"]

    def close(self):
        self.process.stdin.close()  # Chromium quits when its pipe is closed.
        self.process.wait()


def check(browser, arguments):
    subprocess.run([os.environ["PROGRAM"], *arguments.split(), "-o", "s.svg"], stdout=subprocess.DEVNULL, check=True)
    if len(arguments.split()) > 100:
        # Chromium takes minutes to copy so many figures, and they have no part in the layout.
        sheet = pathlib.Path("s.svg")
        sheet.write_text(re.sub("<use [^>]*/>", "", sheet.read_text()))

    browser.open("s.svg")

    # A window that's 1080 high may have only 900 left under its toolbars.
    for window in (1920, 1080), (1920, 900), (1280, 720), (600, 900), (320, 600):
        page, run = browser.measure(*window), f"{arguments[:40]}, in {window}"
        assert page["panels"], f"{run}: there are no panels"
        assert page["sideways"] == 0, f"{run}: it scrolls sideways"
        for panel in page["panels"]:
            assert 0 <= panel["left"] and panel["right"] <= page["width"], f"{run}: a panel is off the side"
            assert 0 <= panel["top"] and panel["bottom"] <= page["height"] + page["down"], f"{run}: a panel is out of reach"
            if window[0] == 1920:
                assert panel["width"] >= 350, f"{run}: a panel is {panel['width']:.0f} pixels wide"
                assert panel["height"] <= page["height"], f"{run}: a panel is taller than the window"


chromium = shutil.which("chromium") or shutil.which("google-chrome")
if not chromium:
    pathlib.Path(os.environ["SKIP_FILE"]).write_text("Chromium isn't installed")
    sys.exit()

browser = Browser(chromium)
try:
    # These have every number of columns, and from one row to hundreds.
    for waits in *range(14), 40, 1000:
        check(browser, "play 1" + " wait" * waits)
    check(browser, "hint 1096 --size large --level 3")
    check(browser, "solve 6 --size large --breath 1")
finally:
    browser.close()
