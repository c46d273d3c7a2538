#!/usr/bin/env python3
"""Times edits of the largest screens in the built page, with the widest ranges and with none.

It counts the CPU time of the page's own thread, with layout and painting, so that a busy machine
changes little. An edit with ranges may take three times as long as one without.
"""
import functools, http.server, json, os, shutil, statistics, subprocess, sys, tempfile, threading

MOST_TIMES_AS_LONG = 3


def screen(waiting, first_button, tap, has_ranges):
    """24 blocks and 12 requests. Each waiting block changes at moments of its own."""
    requests = [
        dict(id=i, name=f"Request {i}", delay=900 + 310 * i, fast=500 + 90 * i, slow=9000,
             timeout=1500 + 170 * i, allows_late=True)
        for i in range(12)
    ]
    blocks = []
    for i in range(24):
        block = dict(id=i, name=f"Block {i}", kind="notice", height=90 + 6 * i)
        if i < waiting:
            block.update(needs=[i % 12], placeholder=dict(
                style=["spinner", "skeleton"][i % 2], delay=10 + 20 * i, minimum=400 + 70 * i))
        if i >= first_button:
            block.update(kind="button", height=56, tap_after=tap)
            if has_ranges:
                block.update(tap_range=dict(earliest=0, latest=60_000))
        blocks.append(block)
    return dict(requests=requests, blocks=blocks)


# A timeout changes most of the batch's runs. The time from aim to tap is in every line that a
# range lists, so it changes all of those.
EDITS = {
    "a timeout": """document.querySelector('[aria-label="Request 0 timeout"]').dispatchEvent(
      new KeyboardEvent("keydown", { key: "ArrowRight", shiftKey: true, bubbles: true }))""",
    "the aim": """const slider = document.querySelector('[aria-label="Time from aim to tap"]');
      slider.stepUp();
      slider.dispatchEvent(new Event("input", { bubbles: true }))""",
}

# No move catches a tap at 0 ms, so without ranges such a screen has the least to list.
CASES = [
    ("12 wait above 12 buttons", (12, 12, 1500), "a timeout"),
    ("12 wait above 12 buttons", (12, 12, 1500), "the aim"),
    ("12 wait above 12 buttons, tapped at once", (12, 12, 0), "a timeout"),
    ("4 wait above 20 buttons, tapped at once", (4, 4, 0), "a timeout"),
    ("23 wait above 1 button, tapped at once", (23, 23, 0), "a timeout"),
    ("24 buttons wait, tapped at once", (24, 0, 0), "a timeout"),
]

# Without ranges, these edits redraw nothing at all. They come so near the limit that noise can
# take them over it, so they're timed only with --worst, on a quiet machine.
WORST_CASES = [
    ("12 wait above 12 buttons, tapped at once", (12, 12, 0), "the aim"),
    ("4 wait above 20 buttons, tapped at once", (4, 4, 0), "the aim"),
]

EDIT = """(async () => {
  const before = localStorage.design;
  %s;
  for (const _ of [1, 2]) await new Promise(requestAnimationFrame);
  if (localStorage.design == before) throw Error("the edit did nothing");
})()"""

DRAWN = """(async () => {
  while (document.querySelectorAll("[data-lane]").length < 24) await new Promise(requestAnimationFrame);
  document.querySelector('[aria-label="What counts"]').click();
  for (const _ of [1, 2]) await new Promise(requestAnimationFrame);
  return document.querySelectorAll(".tap-range").length;
})()"""


class Chromium:
    def __init__(self, program, profile):
        flags = ["--headless", "--no-sandbox", "--remote-debugging-pipe", "--window-size=1440,900"]
        # It reads commands from descriptor 3, and answers on 4.
        self.process = subprocess.Popen(
            ["sh", "-c", 'exec "$@" 3<&0 4>&1 </dev/null >/dev/null 2>&1', "sh", program, *flags,
             f"--user-data-dir={profile}"],
            stdin=subprocess.PIPE, stdout=subprocess.PIPE, bufsize=0)
        self.unread, self.calls, self.session = b"", 0, {}
        target = self.call("Target.createTarget", url="about:blank")
        self.session = self.call("Target.attachToTarget", flatten=True, **target)
        self.call("Page.enable")
        self.call("Performance.enable", timeDomain="threadTicks")

    def wait_for(self, is_wanted):
        while True:
            while b"\0" not in self.unread:
                self.unread += self.process.stdout.read(1 << 16) or sys.exit("Chromium has gone")
            text, self.unread = self.unread.split(b"\0", 1)
            if is_wanted(message := json.loads(text)):
                return message

    def call(self, method, **params):
        self.calls += 1
        command = dict(id=self.calls, method=method, params=params, **self.session)
        self.process.stdin.write(json.dumps(command).encode() + b"\0")
        return self.wait_for(lambda message: message.get("id") == self.calls)["result"]

    def visit(self, url):
        self.call("Page.navigate", url=url)
        self.wait_for(lambda message: message.get("method") == "Page.loadEventFired")

    def run(self, script):
        answer = self.call("Runtime.evaluate", expression=script, awaitPromise=True)
        assert "exceptionDetails" not in answer, answer
        return answer["result"].get("value")

    def busy_ms(self):
        metrics = self.call("Performance.getMetrics")["metrics"]
        return 1000 * next(it["value"] for it in metrics if it["name"] == "TaskDuration")


def time_edit(browser, url, design, edit):
    browser.run(f"localStorage.setItem('design', {json.dumps(json.dumps(design))})")
    browser.visit(url)
    assert (browser.run(DRAWN) > 0) == ("tap_range" in design["blocks"][-1])
    times = []
    for _ in range(12):
        before = browser.busy_ms()
        browser.run(EDIT % EDITS[edit])
        times.append(browser.busy_ms() - before)
    # The first few include compiling.
    return statistics.median(times[3:])


class QuietHandler(http.server.SimpleHTTPRequestHandler):
    def log_message(self, *_):
        pass


def built_site():
    """`stet test --scripts` names its build in SITE. Run by hand, this makes one."""
    if "SITE" in os.environ:
        return os.environ["SITE"]
    project = os.path.dirname(os.path.dirname(os.path.abspath(__file__)))
    subprocess.run(["stet", "build"], cwd=project, check=True)
    return os.path.join(project, "site", "tmp", "site")


def main():
    handler = functools.partial(QuietHandler, directory=built_site())
    server = http.server.ThreadingHTTPServer(("127.0.0.1", 0), handler)
    threading.Thread(target=server.serve_forever, daemon=True).start()
    url = f"http://127.0.0.1:{server.server_port}/"
    program = os.environ.get("CHROME_PATH") or shutil.which("chromium") or sys.exit("no Chromium")
    too_slow = []
    with tempfile.TemporaryDirectory(ignore_cleanup_errors=True) as profile:
        browser = Chromium(program, profile)
        watchdog = threading.Timer(300, browser.process.kill)
        watchdog.start()
        try:
            browser.visit(url)
            for name, shape, edit in WORST_CASES if "--worst" in sys.argv else CASES:
                plain = time_edit(browser, url, screen(*shape, has_ranges=False), edit)
                ranged = time_edit(browser, url, screen(*shape, has_ranges=True), edit)
                print(f"{name}, editing {edit}: {plain:.0f} ms, and {ranged:.0f} ms with ranges")
                if ranged > MOST_TIMES_AS_LONG * plain:
                    too_slow.append(name)
        finally:
            watchdog.cancel()
            browser.process.terminate()
            browser.process.wait()
    if too_slow:
        sys.exit(f"too slow: {', '.join(too_slow)}")


if __name__ == "__main__":
    main()
