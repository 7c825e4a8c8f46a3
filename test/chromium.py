"""Serves the built page to a real Chromium, for the scripts that see what a page test can't."""
import fcntl, functools, http.server, json, os, shutil, signal, subprocess, sys
import tempfile, threading, time

# A script runs these in the page, to have the steps that it shares with others.
HELPERS = """
  const all = (selector, within = document) => Array.from(within.querySelectorAll(selector))
  const button = (label, within) =>
    all("button, [role=tab]", within).find(it => (it.ariaLabel || it.textContent).startsWith(label))
  const drawn = () => new Promise(done => requestAnimationFrame(() => setTimeout(done)))

  async function press(label, within) {
    const start = performance.now(), target = button(label, within)
    target.focus({preventScroll: true})
    target.click()
    await drawn()
    return Math.round(performance.now() - start)
  }

  async function openFile(name, text) {
    await press("Archive")
    const field = document.querySelector("input[type=file]"), chosen = new DataTransfer()
    chosen.items.add(new File([text], name))
    field.files = chosen.files
    const start = performance.now()
    field.dispatchEvent(new Event("change", {bubbles: true}))
    while (document.querySelector("dialog")) await new Promise(done => setTimeout(done))
    await drawn()
    return Math.round(performance.now() - start)
  }
"""


class Tab:
    """A tab of a Chromium that reads its commands from descriptor 3, and answers on 4."""

    def __init__(self, chromium, profile):
        self.chromium, self.profile = chromium, profile
        self.start()

    def start(self):
        (commands, self.commands), (self.answers, answers) = os.pipe(), os.pipe()
        ends = [fcntl.fcntl(end, fcntl.F_DUPFD, 10) for end in (commands, answers)]
        os.close(answers)
        self.process = subprocess.Popen(
            [self.chromium, "--headless", "--no-sandbox", "--remote-debugging-pipe",
             f"--user-data-dir={self.profile}"],
            preexec_fn=lambda: (os.dup2(ends[0], 3), os.dup2(ends[1], 4)),
            close_fds=False, start_new_session=True, stderr=subprocess.DEVNULL)
        for end in ends:
            os.close(end)
        self.unread, self.session = b"", {}
        target = self.call("Target.createTarget", url="about:blank")
        self.session = self.call("Target.attachToTarget", flatten=True, **target)

    def kill(self):
        os.killpg(self.process.pid, signal.SIGKILL)
        self.process.wait()

    def call(self, method, **params):
        with open(self.commands, "w", closefd=False) as out:
            out.write(json.dumps({"id": 1, "method": method, "params": params, **self.session}) + "\0")
        while True:
            while b"\0" not in self.unread:
                self.unread += os.read(self.answers, 1 << 20) or sys.exit("Chromium has stopped")
            line, self.unread = self.unread.split(b"\0", 1)
            if "id" in (answer := json.loads(line)):
                return answer.get("result", {})

    def run(self, script):
        done = self.call("Runtime.evaluate", expression=script, awaitPromise=True)
        return done.get("result", {}).get("value")

    def visit(self, address, text):
        self.call("Page.navigate", url=address)
        while not self.run(f"document.body.innerText.includes({json.dumps(text)})"):
            time.sleep(0.05)

    def open_file(self, name, text):
        """Returns how many milliseconds it took. It needs HELPERS."""
        return self.run(f"openFile({json.dumps(name)}, {json.dumps(text)})")

    def save_archive(self, name, text):
        """Stores a file, which the page opens at the next visit."""
        record = json.dumps({"name": name, "text": text}, ensure_ascii=False)
        self.run(f"localStorage.setItem('archive', {json.dumps(record)})")

    def forget(self, address):
        """Leaves the page, and erases all that it has stored."""
        self.visit("data:text/plain,Elsewhere", "Elsewhere")
        self.call("Storage.clearDataForOrigin", origin=address.rstrip("/"), storageTypes="all")


class QuietHandler(http.server.SimpleHTTPRequestHandler):
    def log_message(self, *_):
        pass


def run(check):
    """Calls `check` with a tab and the page's address."""
    handler = functools.partial(QuietHandler, directory=os.environ["SITE"])
    server = http.server.ThreadingHTTPServer(("127.0.0.1", 0), handler)
    threading.Thread(target=server.serve_forever, daemon=True).start()

    chromium = os.environ.get("CHROME_PATH") or shutil.which("chromium")
    if not chromium:
        with open(os.environ["SKIP_FILE"], "w") as skip:
            skip.write("It needs Chromium.")
        sys.exit()

    signal.signal(signal.SIGALRM, lambda *_: sys.exit("The page took over three minutes."))
    signal.alarm(180)
    with tempfile.TemporaryDirectory(ignore_cleanup_errors=True) as profile:
        tab = Tab(chromium, profile)
        try:
            check(tab, f"http://127.0.0.1:{server.server_port}/")
        finally:
            tab.kill()
