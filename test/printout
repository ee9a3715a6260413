#!/usr/bin/env python3
# Prints the built page with Chromium, and reads the PDF back. A page test can't do this, since it
# isn't split into sheets of paper.
import json, re, subprocess, sys, zlib

sys.dont_write_bytecode = True
from chromium import CHROMIUM, SANDBOX_FLAGS, scratch_folder, serve_site
from counts import link_to, list_with, list_without, usual_lists

TO_SIGN = "Place and date Entered by Checked by"


def print_to_pdf(address):
    with scratch_folder() as folder:
        # The largest sheet's link is too long for a command line.
        with open(f"{folder}/open.html", "w") as file:
            file.write(f"<script>location.replace({json.dumps(address)})</script>")
        subprocess.run(
            [CHROMIUM, "--headless", *SANDBOX_FLAGS, f"--user-data-dir={folder}",
             "--no-pdf-header-footer", "--virtual-time-budget=5000",
             f"--print-to-pdf={folder}/count.pdf", f"file://{folder}/open.html"],
            check=True, capture_output=True, timeout=120)
        with open(f"{folder}/count.pdf", "rb") as file:
            return file.read().decode("latin1")


def read_lines(pdf):
    """The lines of text, from the top of the first sheet to the foot of the last."""
    objects = dict(re.findall(r"(\d+) 0 obj\n(.*?)\nendobj", pdf, re.S))

    def stream(owner, key):
        body = objects[re.search(rf"/{key} (\d+) 0 R", owner)[1]]
        return zlib.decompress(body.split("stream\n", 1)[1].encode("latin1")).decode("latin1")

    def letters(font):
        table, found = stream(font, "ToUnicode").split("endcodespacerange")[1], {}
        for first, last, letter in re.findall(r"^<(\w+)>(?: <(\w+)>)? <(\w{4})\w*>$", table, re.M):
            for step in range(int(last or first, 16) - int(first, 16) + 1):
                found[f"{int(first, 16) + step:04X}"] = chr(int(letter, 16) + step)
        return found

    lines = {}
    for sheet, page in enumerate(it for it in objects.values() if it.startswith("<</Type /Page\n")):
        fonts = {name: letters(objects[at]) for name, at in re.findall(r"(/F\d+) (\d+) 0 R", page)}

        # Only heights matter, so a transform is kept as its vertical scale and shift.
        scale, shift, saved = 1.0, 0.0, []
        for *operands, operator in filter(None, map(str.split, stream(page, "Contents").split("\n"))):
            if operator == "q":
                saved.append((scale, shift))
            elif operator == "Q":
                scale, shift = saved.pop()
            elif operator == "cm":
                scale, shift = scale * float(operands[3]), shift + scale * float(operands[5])
            elif operator == "Tf":
                font = fonts[operands[0]]
            elif operator == "Tm":
                line = (sheet, -round(shift + scale * float(operands[5])))
                lines[line] = lines.get(line, "") + " "
            elif operator == "Tj":
                lines[line] += "".join(font.get(it, "?") for it in re.findall(r"\w{4}", operands[-1]))
    return [" ".join(lines[line].split()) for line in sorted(lines)]


def allied_in_pairs(alliances):
    """Two lists that stand alone, and two in each alliance."""
    letters = [None, None] + [at // 2 for at in range(2 * alliances)]
    return [{**list_without(f"Liste {at + 1}", 9000 - 731 * at), "alliance": letter}
            for at, letter in enumerate(letters)]


def check(name, address, seats, rounds, expected=()):
    lines = read_lines(print_to_pdf(address))
    if not any(f"{seats} seats ·" in line for line in lines):
        sys.exit(f"{name}: another count was printed")

    tables = sum(line.count("Seats awarded") for line in lines)
    if tables != rounds:
        sys.exit(f"{name}: {tables} of its {rounds} tables were printed to their end")

    for wanted in expected:
        if wanted not in lines:
            sys.exit(f"{name}: {wanted!r} wasn't printed")

    if lines[-1] != TO_SIGN:
        sys.exit(f"{name}: the printout ends with {lines[-1]!r}, and not with the lines to sign")


site = serve_site()

check("the example", site, seats=15, rounds=3)

# These move the page breaks through the tables, from a short record to the longest council's.
for seats in [5, 12, 30, 70, 200]:
    for alliances in [0, 1, 4]:
        check(f"{seats} seats, {alliances} alliances", link_to(site, seats, allied_in_pairs(alliances)),
              seats, 1 + alliances)

check("candidates", link_to(site, 5, [
    list_with("Nord", [("Amstutz", 900), ("Berger", 700), ("Caduff", 550), ("Dubois", 547)], 303),
    list_with("Ost", [("Egger", 800), ("Frei", 600), ("Graf", 450)], 150),
    list_without("West", 700),
]), seats=5, rounds=1, expected=[
    "Clear: it takes an error of 300 votes to change the lists’ seats.",
    "Close: Caduff leads Dubois by 3 votes for Nord’s last seat.",
    "5 elected + 0 awaiting a tie-break + 0 vacant + 0 on lists without candidates = 5 seats",
    "2’697 for candidates + 303 additional = 3’000 party votes",
    "1 Amstutz 900 elected", "2 Berger 700 elected", "3 Caduff 550 elected", "4 Dubois 547 substitute",
    "1’850 for candidates + 150 additional = 2’000 party votes",
    "1 Egger 800 elected", "2 Frei 600 elected", "3 Graf 450 substitute",
])

check("a quorum", link_to(site, 30, usual_lists(), quorum="5"), seats=30, rounds=1, expected=[
    "The quorum of 5% is 500 votes. West missed it.",
    "West", "below the quorum", "400 4.0% 0 has none +106",
    "Seats awarded 16 9 5",
])

# Ost keeps its typed votes, and gets candidates.
entries = usual_lists()
entries[1].update(list_with("Ost", [("Egger", 1200), ("Frei", 900)], 90))
check("typed votes that differ from the sum", link_to(site, 30, entries), seats=30, rounds=1, expected=[
    "Ost adds up to 2’190 party votes, but 3’000 were typed.",
    "Seats awarded 17 7 5 1",
])

# The most lists, seats and votes. Five lists are just at the quorum, and have 40 seats each.
check("the largest quorum", link_to(site, 200, [
    list_without(f"Liste {at}", 999_999_999 if at < 5 else 0) for at in range(30)
], quorum="20"), seats=200, rounds=1, expected=[
    "Close: an error of 1 vote could change the result.",
    "Seats awarded 40 40 40 40 40",
])

# No candidate is lost at a page break, up to the largest sheet. Each list wins 4 seats.
for lists, size in [(10, 40), (30, 200)]:
    entries = [list_with(f"Liste {at}", [(f"P{at}x{row}", 900 - row) for row in range(size)], at)
               for at in range(lists)]
    check(f"{lists} lists of {size}", link_to(site, 4 * lists, entries), 4 * lists, -(-lists // 7), [
        f"{row + 1} P{at}x{row} {900 - row} {'elected' if row < 4 else 'substitute'}"
        for at in range(lists) for row in range(size)])
