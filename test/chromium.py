# Drives the built page in a real Chromium, for the scripts in this folder.
import base64, contextlib, functools, http.server, json, os, shutil, signal, subprocess, sys, threading, time

CHROMIUM = os.environ.get("CHROME_PATH") or shutil.which("chromium") or sys.exit("no Chromium")

# Chromium won't start with its sandbox as root. It only ever loads this project's page.
SANDBOX_FLAGS = ["--no-sandbox"] if os.geteuid() == 0 else []


class QuietHandler(http.server.SimpleHTTPRequestHandler):
    def log_message(self, *_):
        pass


def serve_site():
    """Serves the built page until the script ends, and returns its address."""
    handler = functools.partial(QuietHandler, directory=os.environ["SITE"])
    server = http.server.ThreadingHTTPServer(("127.0.0.1", 0), handler)
    threading.Thread(target=server.serve_forever, daemon=True).start()
    return f"http://127.0.0.1:{server.server_port}/"


def link_to(seats, entries, **settings):
    sheet = json.dumps({"title": "Our commune", "seats": str(seats), "entries": entries, **settings})
    return "#count=" + base64.urlsafe_b64encode(sheet.encode()).decode().rstrip("=")


class Browser:
    """A browser with one tab. Leaving its `with` kills it, as a crash would."""

    def __init__(self, profile, address):
        # Chromium takes commands on descriptor 3, and answers on 4.
        self.process = subprocess.Popen(
            ["sh", "-c", 'exec "$@" 3<&0 4>&1 >/dev/null', "sh", CHROMIUM, "--headless", *SANDBOX_FLAGS,
             "--remote-debugging-pipe", "--window-size=1280,900", f"--user-data-dir={profile}"],
            stdin=subprocess.PIPE, stdout=subprocess.PIPE, stderr=subprocess.DEVNULL, start_new_session=True)
        self.session, self.sent, self.unread = {}, 0, b""
        tab = self.send("Target.createTarget", url=address)
        self.session = self.send("Target.attachToTarget", flatten=True, **tab)
        self.expect("the page opens", lambda: self.run("!!document.querySelector('#seats')"), True)

    def __enter__(self):
        return self

    def __exit__(self, *_):
        with contextlib.suppress(ProcessLookupError):
            os.killpg(self.process.pid, signal.SIGKILL)
        self.process.wait()

    def quit(self):
        self.session = {}
        self.send("Browser.close")
        self.process.wait(60)

    def send(self, method, **params):
        self.sent += 1
        message = {"id": self.sent, "method": method, "params": params, **self.session}
        self.process.stdin.write(json.dumps(message).encode() + b"\0")
        self.process.stdin.flush()
        while True:
            while b"\0" not in self.unread:
                self.unread += self.process.stdout.read1() or sys.exit(f"Chromium ended during {method}")
            text, self.unread = self.unread.split(b"\0", 1)
            reply = json.loads(text)
            if reply.get("id") == self.sent:
                return reply["result"] if "result" in reply else sys.exit(f"{method}: {reply['error']}")

    def run(self, code):
        reply = self.send("Runtime.evaluate", expression=code, returnByValue=True, awaitPromise=True)
        if "exceptionDetails" in reply:
            sys.exit(f"{code}: {reply['result'].get('description')}")
        return reply["result"].get("value")

    def control(self, label):
        return f"""[...document.querySelectorAll('button, input, textarea')].find(it =>
            (it.ariaLabel ?? (it.labels[0] ?? it).textContent).trim() == {json.dumps(label)})"""

    def click(self, label):
        self.run(f"{self.control(label)}.click()")

    def type(self, label, text):
        self.run(f"{self.control(label)}.focus(); {self.control(label)}.select()")
        for letter in text:
            self.send("Input.insertText", text=letter)

    def value(self, label):
        return self.run(f"{self.control(label)}.value")

    def texts(self, selector):
        return self.run(f"[...document.querySelectorAll({json.dumps(selector)})].map(it => it.textContent.trim())")

    def expect(self, what, look, wanted):
        deadline = time.monotonic() + 20
        while (found := look()) != wanted:
            if time.monotonic() > deadline:
                sys.exit(f"{what}: expected {wanted!r}, and found {found!r}")
            time.sleep(0.05)
