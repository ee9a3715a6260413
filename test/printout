#!/usr/bin/env python3
# Prints the built page with Chromium, and reads the PDF back. A page test can't do this, since it
# isn't split into sheets of paper.
import base64, functools, http.server, json, os, re, shutil, subprocess, sys, tempfile, threading, zlib

CHROMIUM = os.environ.get("CHROME_PATH") or shutil.which("chromium") or sys.exit("no Chromium")
TO_SIGN = "Place and date Entered by Checked by"

# Chromium won't start with its sandbox as root. It only ever loads this project's page.
SANDBOX_FLAGS = ["--no-sandbox"] if os.geteuid() == 0 else []


class QuietHandler(http.server.SimpleHTTPRequestHandler):
    def log_message(self, *_):
        pass


def print_to_pdf(address):
    with tempfile.TemporaryDirectory(ignore_cleanup_errors=True) as folder:
        subprocess.run(
            [CHROMIUM, "--headless", *SANDBOX_FLAGS, f"--user-data-dir={folder}",
             "--no-pdf-header-footer", "--virtual-time-budget=5000",
             f"--print-to-pdf={folder}/count.pdf", address],
            check=True, capture_output=True, timeout=120)
        with open(f"{folder}/count.pdf", "rb") as file:
            return file.read().decode("latin1")


def read_lines(pdf):
    """The lines of text, from the top of the first sheet to the foot of the last."""
    objects = dict(re.findall(r"(\d+) 0 obj\n(.*?)\nendobj", pdf, re.S))

    def stream(owner, key):
        body = objects[re.search(rf"/{key} (\d+) 0 R", owner)[1]]
        return zlib.decompress(body.split("stream\n", 1)[1].encode("latin1")).decode("latin1")

    def letters(font):
        table, found = stream(font, "ToUnicode").split("endcodespacerange")[1], {}
        for first, last, letter in re.findall(r"^<(\w+)>(?: <(\w+)>)? <(\w{4})\w*>$", table, re.M):
            for step in range(int(last or first, 16) - int(first, 16) + 1):
                found[f"{int(first, 16) + step:04X}"] = chr(int(letter, 16) + step)
        return found

    lines = {}
    for sheet, page in enumerate(it for it in objects.values() if it.startswith("<</Type /Page\n")):
        fonts = {name: letters(objects[at]) for name, at in re.findall(r"(/F\d+) (\d+) 0 R", page)}

        # Only heights matter, so a transform is kept as its vertical scale and shift.
        scale, shift, saved = 1.0, 0.0, []
        for *operands, operator in filter(None, map(str.split, stream(page, "Contents").split("\n"))):
            if operator == "q":
                saved.append((scale, shift))
            elif operator == "Q":
                scale, shift = saved.pop()
            elif operator == "cm":
                scale, shift = scale * float(operands[3]), shift + scale * float(operands[5])
            elif operator == "Tf":
                font = fonts[operands[0]]
            elif operator == "Tm":
                line = (sheet, -round(shift + scale * float(operands[5])))
                lines[line] = lines.get(line, "") + " "
            elif operator == "Tj":
                lines[line] += "".join(font.get(it, "?") for it in re.findall(r"\w{4}", operands[-1]))
    return [" ".join(lines[line].split()) for line in sorted(lines)]


def link(seats, alliances):
    """A count with two lists in each alliance, and two that stand alone."""
    letters = [None, None] + [at // 2 for at in range(2 * alliances)]
    entries = [{"name": f"Liste {at + 1}", "votes": str(9000 - 731 * at), "alliance": letter, "color": 0}
               for at, letter in enumerate(letters)]
    sheet = json.dumps({"title": "Our commune", "seats": str(seats), "entries": entries})
    return "#count=" + base64.urlsafe_b64encode(sheet.encode()).decode().rstrip("=")


def check(name, address, seats, rounds):
    lines = read_lines(print_to_pdf(address))
    if not any(f"{seats} seats ·" in line for line in lines):
        sys.exit(f"{name}: another count was printed")

    tables = sum(line.count("Seats awarded") for line in lines)
    if tables != rounds:
        sys.exit(f"{name}: {tables} of its {rounds} tables were printed to their end")

    if lines[-1] != TO_SIGN:
        sys.exit(f"{name}: the printout ends with {lines[-1]!r}, and not with the lines to sign")


handler = functools.partial(QuietHandler, directory=os.environ["SITE"])
server = http.server.ThreadingHTTPServer(("127.0.0.1", 0), handler)
threading.Thread(target=server.serve_forever, daemon=True).start()
site = f"http://127.0.0.1:{server.server_port}/"

check("the example", site, seats=15, rounds=3)

# These move the page breaks through the tables, from a short record to the longest council's.
for seats in [5, 12, 30, 70, 200]:
    for alliances in [0, 1, 4]:
        check(f"{seats} seats, {alliances} alliances", site + link(seats, alliances), seats, 1 + alliances)
