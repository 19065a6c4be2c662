#!/usr/bin/env python3
"""Times changes to a large shelf in Chromium, from the event until the next frame has been drawn.

    stet build && python3 slow/time_shelf.py [RECORDINGS]

It fails if any change takes over half a second.
"""
import fcntl, functools, http.server, json, os, shutil, statistics, subprocess, sys, tempfile
import threading, time

# Fills the browser with copies of the sample. With `share`, they all list the same seven entries.
FILL = """async (count, share) => {
  await type("Title", "Tape")
  const { entries, recordings: [sample] } = JSON.parse(localStorage.dossier)
  const shelf = { entries: share ? entries : [], recordings: [] }
  for (let n = 0; n < count; n++) {
    const shift = share ? 0 : n * entries.length
    if (!share) shelf.entries.push(...entries.map(([key, entry]) => [key + shift, entry]))
    const listings = sample.listings.map(([id, it]) => [id, { ...it, entry: it.entry + shift }])
    shelf.recordings.push({ ...sample, number: n + 1, listings })
  }
  localStorage.dossier = JSON.stringify(shelf)
  return localStorage.dossier.length
}"""

HELPERS = """
const frame = () => new Promise(done => requestAnimationFrame(() => setTimeout(done)))
const find = (selector, name) => [...document.querySelectorAll(selector)].find(
  it => (it.ariaLabel || it.labels?.[0]?.textContent || it.textContent).trim().startsWith(name))
async function timed(act) {
  await frame()
  const [before, start] = [document.body.innerText, performance.now()]
  act()
  await frame()
  const time = performance.now() - start
  if (document.body.innerText == before) throw Error("nothing changed: " + act)
  return time
}
const click = (name, selector = "button") => timed(() => find(selector, name).click())
const type = (name, text) => timed(() => {
  const field = find("input", name)
  field.value = text
  for (const kind of ["input", "change"]) field.dispatchEvent(new Event(kind, { bubbles: true }))
})
"""

CHANGES = {
    "a title": 'type("Title", "Tape " + round)',
    "a period": 'type("Years for Project", 7 + round)',
    "a dispute's date": """(await click("Disputes", ".step"), await click("Slide", ".entry"),
        round || await click("Settled", ".segmented button"),
        [await type("Settled on", `202${round}-01-01`), await click("Recording", ".step")][0])""",
    "adding the sample": 'click("Load the sample")',
    "Undo": 'click("Undo")',
    "opening a row": 'click("", "#shelf .name:not([aria-current])")',
    "looking ahead": 'type("Look ahead", 1 + round)',
}


class Quiet(http.server.SimpleHTTPRequestHandler):
    def log_message(self, *_):
        pass


class Tab:
    """Speaks Chromium's debugging protocol, over the two pipes that it expects as 3 and 4."""

    def __init__(self, profile):
        (theirs_in, self.out), (ours_in, theirs_out) = os.pipe(), os.pipe()
        ends = [fcntl.fcntl(end, fcntl.F_DUPFD, 10) for end in (theirs_in, theirs_out)]
        self.process = subprocess.Popen(
            [os.environ.get("CHROME_PATH") or shutil.which("chromium"), "--headless", "--no-sandbox",
             "--remote-debugging-pipe", "--window-size=1400,1000", f"--user-data-dir={profile}"],
            preexec_fn=lambda: (os.dup2(ends[0], 3), os.dup2(ends[1], 4)),
            close_fds=False, stderr=subprocess.DEVNULL)
        self.input, self.pending, self.session = ours_in, b"", {}
        target = self.call("Target.createTarget", url="about:blank")["targetId"]
        self.session = self.call("Target.attachToTarget", targetId=target, flatten=True)

    def call(self, method, **params):
        message = {"id": 1, "method": method, "params": params, **self.session}
        os.write(self.out, json.dumps(message).encode() + b"\0")
        while True:
            while b"\0" not in self.pending:
                self.pending += os.read(self.input, 1 << 20)
            reply, self.pending = self.pending.split(b"\0", 1)
            if "id" in (reply := json.loads(reply)):
                return reply["result"]

    def run(self, code):
        source = f"(async () => {{ {HELPERS}; {code} }})()"
        reply = self.call("Runtime.evaluate", expression=source, awaitPromise=True, returnByValue=True)
        assert "exceptionDetails" not in reply, reply
        return reply["result"].get("value")

    def load(self, address):
        self.call("Page.navigate", url=address)
        for _ in range(3000):
            if self.run('return document.querySelector("#shelf .name") != null'):
                return self.run("await frame(); return performance.now()")
            time.sleep(0.02)
        sys.exit("The page didn't load.")


def measure(address, count, share):
    with tempfile.TemporaryDirectory(ignore_cleanup_errors=True) as profile:
        tab = Tab(profile)
        try:
            tab.load(address)
            size = tab.run(f"return ({FILL})({count}, {json.dumps(share)})")
            print(f"{count} recordings that share {'everything' if share else 'nothing'},",
                  f"{size // 1000} KB, load in {tab.load(address + '?again'):.0f} ms")
            worst = 0
            for name, code in CHANGES.items():
                times = [tab.run(f"const round = {n}; return {code}") for n in range(7)]
                print(f"  {name}: median {statistics.median(times):.0f} ms, worst {max(times):.0f}")
                worst = max(worst, *times)
            tab.call("HeapProfiler.collectGarbage")
            print(f"  memory: {tab.call('Runtime.getHeapUsage')['usedSize'] // 1_000_000} MB")
            return worst
        finally:
            tab.process.terminate()
            tab.process.wait()


if __name__ == "__main__":
    site = os.path.join(os.path.dirname(os.path.abspath(__file__)), "../site/tmp/site")
    server = http.server.ThreadingHTTPServer(("127.0.0.1", 0), functools.partial(Quiet, directory=site))
    threading.Thread(target=server.serve_forever, daemon=True).start()
    address = f"http://127.0.0.1:{server.server_port}/"
    count = int(sys.argv[1]) if len(sys.argv) > 1 else 300
    sys.exit(max(measure(address, count, share) for share in (False, True)) > 500)
