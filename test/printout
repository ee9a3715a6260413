#!/usr/bin/env python3
# Prints the built page with Chromium, and reads the PDF back. A page test can't do this, since it
# isn't split into sheets of paper.
import sys

sys.dont_write_bytecode = True
from chromium import print_to_pdf, serve_site
from counts import link_to, list_with, list_without, usual_lists
from pdf_text import read_lines

TO_SIGN = "Place and date Entered by Checked by"


def allied_in_pairs(alliances):
    """Two lists that stand alone, and two in each alliance."""
    letters = [None, None] + [at // 2 for at in range(2 * alliances)]
    return [{**list_without(f"Liste {at + 1}", 9000 - 731 * at), "alliance": letter}
            for at, letter in enumerate(letters)]


def check(name, address, seats, rounds, expected=()):
    lines = read_lines(print_to_pdf(address))
    if not any(f"{seats} seats ·" in line for line in lines):
        sys.exit(f"{name}: another count was printed")

    tables = sum(line.count("Seats awarded") for line in lines)
    if tables != rounds:
        sys.exit(f"{name}: {tables} of its {rounds} tables were printed to their end")

    for wanted in expected:
        if wanted not in lines:
            sys.exit(f"{name}: {wanted!r} wasn't printed")

    if lines[-1] != TO_SIGN:
        sys.exit(f"{name}: the printout ends with {lines[-1]!r}, and not with the lines to sign")


site = serve_site()

check("the example", site, seats=15, rounds=3)

# These move the page breaks through the tables, from a short record to the longest council's.
for seats in [5, 12, 30, 70, 200]:
    for alliances in [0, 1, 4]:
        check(f"{seats} seats, {alliances} alliances", link_to(site, seats, allied_in_pairs(alliances)),
              seats, 1 + alliances)

check("candidates", link_to(site, 5, [
    list_with("Nord", [("Amstutz", 900), ("Berger", 700), ("Caduff", 550), ("Dubois", 547)], 303),
    list_with("Ost", [("Egger", 800), ("Frei", 600), ("Graf", 450)], 150),
    list_without("West", 700),
]), seats=5, rounds=1, expected=[
    "Clear: it takes an error of 300 votes to change the lists’ seats.",
    "Close: Caduff leads Dubois by 3 votes for Nord’s last seat.",
    "5 elected + 0 awaiting a tie-break + 0 vacant + 0 on lists without candidates = 5 seats",
    "2’697 for candidates + 303 additional = 3’000 party votes",
    "1 Amstutz 900 elected", "2 Berger 700 elected", "3 Caduff 550 elected", "4 Dubois 547 substitute",
    "1’850 for candidates + 150 additional = 2’000 party votes",
    "1 Egger 800 elected", "2 Frei 600 elected", "3 Graf 450 substitute",
])

check("a quorum", link_to(site, 30, usual_lists(), quorum="5"), seats=30, rounds=1, expected=[
    "The quorum of 5% is 500 votes. West missed it.",
    "West", "below the quorum", "400 4.0% 0 has none +106",
    "Seats awarded 16 9 5",
])

# Ost keeps its typed votes, and gets candidates.
entries = usual_lists()
entries[1].update(list_with("Ost", [("Egger", 1200), ("Frei", 900)], 90))
check("typed votes that differ from the sum", link_to(site, 30, entries), seats=30, rounds=1, expected=[
    "Ost adds up to 2’190 party votes, but 3’000 were typed.",
    "Seats awarded 17 7 5 1",
])

# The most lists, seats and votes. Five lists are just at the quorum, and have 40 seats each.
check("the largest quorum", link_to(site, 200, [
    list_without(f"Liste {at}", 999_999_999 if at < 5 else 0) for at in range(30)
], quorum="20"), seats=200, rounds=1, expected=[
    "Close: an error of 1 vote could change the result.",
    "Seats awarded 40 40 40 40 40",
])

# No candidate is lost at a page break, up to the largest sheet. Each list wins 4 seats.
for lists, size in [(10, 40), (30, 200)]:
    entries = [list_with(f"Liste {at}", [(f"P{at}x{row}", 900 - row) for row in range(size)], at)
               for at in range(lists)]
    check(f"{lists} lists of {size}", link_to(site, 4 * lists, entries), 4 * lists, -(-lists // 7), [
        f"{row + 1} P{at}x{row} {900 - row} {'elected' if row < 4 else 'substitute'}"
        for at in range(lists) for row in range(size)])
