#!/usr/bin/env python3
"""Opens 48,000 rows in the built page, and checks that a press doesn't animate thousands of things.

A browser takes seconds over that many animations. They're counted and not timed, so that a slow
machine gives the same answer. A page test can't see them, so this talks to Chromium itself.
"""
import fcntl, functools, http.server, json, os, random, shutil, signal, subprocess, sys
import tempfile, threading, time

ISSUES, ROWS_PER_ISSUE = 96, 500

# Each issue's bar has two parts that may slide, and the other charts have a few dozen.
MOST_ANIMATIONS = 2 * ISSUES + 200

# These are the beginnings of labels, with one for each kind of control that redraws the page.
PRESSES = [
    "Maja", "Maja", "4 letters", "Mini", "Issue 40:", "Clear filters", "Show 15 more", "Clues", "Olle",
    "About", "Close", "Coming issues", "Keep out", "Issue 97", "Repeats so far",
]


def archive():
    rng = random.Random(1)
    words = ["".join(rng.choices("AEGIKLNORSTÅÄÖ", k=rng.randint(2, 10))) for _ in range(15000)]
    weights = [1 / (rank + 10) for rank in range(len(words))]
    rows = ["issue,setter,puzzle,answer,clue,draft"]
    for issue in range(1, ISSUES + 1):
        for word in rng.choices(words, weights, k=ROWS_PER_ISSUE):
            setter, puzzle = rng.choice(["Maja", "Olle", "Siv"]), rng.choice(["Mini", "Maxi"])
            rows.append(f"{issue},{setter},{puzzle},{word},Om {word},{'yes' * (issue == ISSUES)}")
    return "\n".join(rows)


class Tab:
    """A tab of a Chromium that reads its commands from descriptor 3, and answers on 4."""

    def __init__(self, chromium, profile):
        (commands, self.commands), (self.answers, answers) = os.pipe(), os.pipe()
        ends = [fcntl.fcntl(end, fcntl.F_DUPFD, 10) for end in (commands, answers)]
        os.close(answers)
        self.process = subprocess.Popen(
            [chromium, "--headless", "--no-sandbox", "--remote-debugging-pipe",
             f"--user-data-dir={profile}"],
            preexec_fn=lambda: (os.dup2(ends[0], 3), os.dup2(ends[1], 4)),
            close_fds=False, start_new_session=True, stderr=subprocess.DEVNULL)
        for end in ends:
            os.close(end)
        self.unread, self.session = b"", {}
        target = self.call("Target.createTarget", url="about:blank")
        self.session = self.call("Target.attachToTarget", flatten=True, **target)

    def call(self, method, **params):
        with open(self.commands, "w", closefd=False) as out:
            out.write(json.dumps({"id": 1, "method": method, "params": params, **self.session}) + "\0")
        while True:
            while b"\0" not in self.unread:
                self.unread += os.read(self.answers, 1 << 20) or sys.exit("Chromium has stopped")
            line, self.unread = self.unread.split(b"\0", 1)
            if "id" in (answer := json.loads(line)):
                return answer.get("result", {})

    def run(self, script):
        done = self.call("Runtime.evaluate", expression=script, awaitPromise=True)
        return done.get("result", {}).get("value")

    def visit(self, address, text):
        self.call("Page.navigate", url=address)
        while not self.run(f"document.body.innerText.includes({json.dumps(text)})"):
            time.sleep(0.05)

    def count_animations(self, label):
        return self.run("""(async label => {
          let count = 0
          document.ontransitionrun = document.onanimationstart = () => { count += 1 }
          Array.from(document.querySelectorAll("button, [role=tab]"))
            .find(it => (it.ariaLabel || it.textContent).startsWith(label))
            .click()
          for (let frame = 0; frame < 3; frame++) await new Promise(requestAnimationFrame)
          return count
        })(%s)""" % json.dumps(label))


class QuietHandler(http.server.SimpleHTTPRequestHandler):
    def log_message(self, *_):
        pass


def check(tab):
    handler = functools.partial(QuietHandler, directory=os.environ["SITE"])
    server = http.server.ThreadingHTTPServer(("127.0.0.1", 0), handler)
    threading.Thread(target=server.serve_forever, daemon=True).start()
    address = f"http://127.0.0.1:{server.server_port}/"
    tab.visit(address, "Krysslyktan")
    saved = json.dumps({"name": "large.csv", "text": archive()}, ensure_ascii=False)
    tab.run(f"localStorage.setItem('archive', {json.dumps(saved)})")
    tab.visit(address, f"large.csv · issues 1–{ISSUES - 1}")
    counts = [(label, tab.count_animations(label)) for label in PRESSES]
    if not counts[0][1]:
        sys.exit("The charts' own animations weren't seen, so nothing was checked.")
    if bad := [(label, count) for label, count in counts if count is None or count > MOST_ANIMATIONS]:
        sys.exit(f"These presses failed, or started over {MOST_ANIMATIONS} animations: {bad}")


chromium = os.environ.get("CHROME_PATH") or shutil.which("chromium")
if not chromium:
    with open(os.environ["SKIP_FILE"], "w") as skip:
        skip.write("It needs Chromium.")
    sys.exit()

signal.signal(signal.SIGALRM, lambda *_: sys.exit("The page took over three minutes."))
signal.alarm(180)
with tempfile.TemporaryDirectory(ignore_cleanup_errors=True) as profile:
    tab = Tab(chromium, profile)
    try:
        check(tab)
    finally:
        os.killpg(tab.process.pid, signal.SIGKILL)
        tab.process.wait()
