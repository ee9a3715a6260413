#!/usr/bin/env python3
# Kills Chromium, starts it again and opens a link. What a crash took comes back a moment after the
# page opens, which doesn't happen in a page test.
import shutil, sys, tempfile, time

sys.dont_write_bytecode = True
from chromium import Browser, link_to, serve_site

QUESTION = ["Open the count in this link?"]
site = serve_site()


def link(*votes):
    return site + link_to(30, [{"name": name, "votes": str(own), "color": 0}
                               for name, own in zip(["Nord", "Ost", "Süd", "West"], votes)])


def expect_seats(browser, what, seats):
    browser.expect(what, lambda: " ".join(browser.texts(".legend b")), seats)


def check_both_answers(name, profile, address, mine, theirs):
    for answer in ["Keep mine", "Replace"]:
        with Browser(shutil.copytree(profile, f"{profile} {answer}", symlinks=True), address) as browser:
            browser.expect(name, lambda: browser.texts("dialog h2"), QUESTION)
            browser.click(answer)
            browser.expect(f"{name}, {answer}", lambda: browser.texts("dialog h2"), [])
            if answer == "Replace":
                expect_seats(browser, f"{name}, Replace", theirs)
                browser.click("Undo")
            expect_seats(browser, f"{name}, my own figures after {answer}", mine)


def crash_after_a_new_count(profile):
    with Browser(profile, site) as browser:
        browser.click("New count")
        time.sleep(10)
        browser.type("Seats to fill", "30")
        for row, (name, votes) in enumerate([("Nord", "5000"), ("Ost", "3000"), ("Süd", "1600")], 1):
            browser.type(f"Name of list {row}", name)
            browser.type(f"Votes for list {row}", votes)
        time.sleep(5)
    check_both_answers("a colleague's link", profile, link(5000, 3600, 1000), "16 9 5", "16 11 3")


def crash_after_a_correction(profile):
    address = link(5000, 3000, 1600, 400)
    with Browser(profile, address) as browser:
        expect_seats(browser, "the first visit", "15 9 5 1")
        browser.quit()
    with Browser(profile, site) as browser:
        expect_seats(browser, "the second visit", "15 9 5 1")
        browser.type("Votes for list 2", "3600")
        time.sleep(1.5)
    check_both_answers("the same link", profile, address, "15 10 4 1", "15 9 5 1")


for check in [crash_after_a_new_count, crash_after_a_correction]:
    with tempfile.TemporaryDirectory(ignore_cleanup_errors=True) as folder:
        check(f"{folder}/profile")
