# Drives the built page in a real Chromium, for the scripts in this folder.
import contextlib, functools, http.server, json, os, shutil, signal, subprocess, sys, tempfile, threading, time

CHROMIUM = os.environ.get("CHROME_PATH") or shutil.which("chromium") or sys.exit("no Chromium")

# Chromium won't start with its sandbox as root. It only ever loads this project's page.
SANDBOX_FLAGS = ["--no-sandbox"] if os.geteuid() == 0 else []


class QuietHandler(http.server.SimpleHTTPRequestHandler):
    def log_message(self, *_):
        pass


def serve_site():
    """Serves the built page until the script ends, and returns its address."""
    handler = functools.partial(QuietHandler, directory=os.environ["SITE"])
    server = http.server.ThreadingHTTPServer(("127.0.0.1", 0), handler)
    threading.Thread(target=server.serve_forever, daemon=True).start()
    return f"http://127.0.0.1:{server.server_port}/"


def scratch_folder():
    """A folder that lasts for a `with`. A killed Chromium may still be writing as it's removed."""
    return tempfile.TemporaryDirectory(ignore_cleanup_errors=True)


@contextlib.contextmanager
def new_browser(address):
    """A browser that has never been used."""
    with scratch_folder() as profile, Browser(profile, address) as browser:
        yield browser


def print_to_pdf(address):
    with scratch_folder() as folder:
        # The largest sheet's link is too long for a command line.
        with open(f"{folder}/open.html", "w") as file:
            file.write(f"<script>location.replace({json.dumps(address)})</script>")
        subprocess.run(
            [CHROMIUM, "--headless", *SANDBOX_FLAGS, f"--user-data-dir={folder}",
             "--no-pdf-header-footer", "--virtual-time-budget=5000",
             f"--print-to-pdf={folder}/count.pdf", f"file://{folder}/open.html"],
            check=True, capture_output=True, timeout=120)
        with open(f"{folder}/count.pdf", "rb") as file:
            return file.read()


class Browser:
    """A browser with one tab. Leaving its `with` kills it, as a crash would."""

    def __init__(self, profile, address):
        # Chromium takes commands on descriptor 3, and answers on 4.
        self.process = subprocess.Popen(
            ["sh", "-c", 'exec "$@" 3<&0 4>&1 >/dev/null', "sh", CHROMIUM, "--headless", *SANDBOX_FLAGS,
             "--remote-debugging-pipe", "--window-size=1280,900", f"--user-data-dir={profile}"],
            stdin=subprocess.PIPE, stdout=subprocess.PIPE, stderr=subprocess.DEVNULL, start_new_session=True)
        self.session, self.sent, self.unread = {}, 0, b""
        tab = self.send("Target.createTarget", url=address)
        self.session = self.send("Target.attachToTarget", flatten=True, **tab)
        self.wait_for_page()

    def __enter__(self):
        return self

    def __exit__(self, *_):
        with contextlib.suppress(ProcessLookupError):
            os.killpg(self.process.pid, signal.SIGKILL)
        self.process.wait()

    def wait_for_page(self):
        self.expect("the page opens", lambda: self.run("!!document.querySelector('#seats')"), True)

    def visit(self, address):
        self.send("Page.navigate", url=address)
        self.wait_for_page()

    def quit(self):
        self.session = {}
        self.send("Browser.close")
        self.process.wait(60)

    def send(self, method, **params):
        self.sent += 1
        message = {"id": self.sent, "method": method, "params": params, **self.session}
        self.process.stdin.write(json.dumps(message).encode() + b"\0")
        self.process.stdin.flush()
        while True:
            while b"\0" not in self.unread:
                self.unread += self.process.stdout.read1() or sys.exit(f"Chromium ended during {method}")
            text, self.unread = self.unread.split(b"\0", 1)
            reply = json.loads(text)
            if reply.get("id") == self.sent:
                return reply["result"] if "result" in reply else sys.exit(f"{method}: {reply['error']}")

    def run(self, code):
        reply = self.send("Runtime.evaluate", expression=code, returnByValue=True, awaitPromise=True)
        if "exceptionDetails" in reply:
            sys.exit(f"{code}: {reply['result'].get('description')}")
        return reply["result"].get("value")

    def control(self, label):
        return f"""[...document.querySelectorAll('button, input, textarea')].find(it =>
            (it.ariaLabel ?? (it.labels[0] ?? it).textContent).trim() == {json.dumps(label)})"""

    def click(self, label):
        self.run(f"{self.control(label)}.click()")

    def type(self, label, text):
        self.run(f"{self.control(label)}.focus(); {self.control(label)}.select()")
        for letter in text:
            self.send("Input.insertText", text=letter)

    def value(self, label):
        return self.run(f"{self.control(label)}.value")

    def texts(self, selector):
        return self.run(f"[...document.querySelectorAll({json.dumps(selector)})].map(it => it.textContent.trim())")

    def expect(self, what, look, wanted):
        deadline = time.monotonic() + 20
        while (found := look()) != wanted:
            if time.monotonic() > deadline:
                sys.exit(f"{what}: expected {wanted!r}, and found {found!r}")
            time.sleep(0.05)
