#!/usr/bin/env python3
# Kills Chromium, starts it again and opens a link. What a crash took comes back a moment after the
# page opens, which doesn't happen in a page test. A real crash is slow, and can't be told what to
# lose, so link_after_storage_rollback tries the other cases.
import shutil, sys, time

sys.dont_write_bytecode = True
from chromium import Browser, scratch_folder, serve_site
from counts import link_to, lists_with_votes, usual_lists

QUESTION = ["Open the count in this link?"]
site = serve_site()


def expect_seats(browser, what, seats):
    browser.expect(what, lambda: " ".join(browser.texts(".legend b")), seats)


def check_both_answers(name, profile, address, mine, theirs):
    for answer in ["Keep mine", "Replace"]:
        with Browser(shutil.copytree(profile, f"{profile} {answer}", symlinks=True), address) as browser:
            browser.expect(name, lambda: browser.texts("dialog h2"), QUESTION)
            browser.click(answer)
            browser.expect(f"{name}, {answer}", lambda: browser.texts("dialog h2"), [])
            if answer == "Replace":
                expect_seats(browser, f"{name}, Replace", theirs)
                browser.click("Undo")
            expect_seats(browser, f"{name}, my own figures after {answer}", mine)


def crash_after_a_new_count(profile):
    with Browser(profile, site) as browser:
        browser.click("New count")
        time.sleep(10)
        browser.type("Seats to fill", "30")
        for row, entry in enumerate(usual_lists()[:3], 1):
            browser.type(f"Name of list {row}", entry["name"])
            browser.type(f"Votes for list {row}", entry["votes"])
        time.sleep(5)
    theirs = link_to(site, 30, lists_with_votes(5000, 3600, 1000))
    check_both_answers("a colleague's link", profile, theirs, "16 9 5", "16 11 3")


def crash_after_a_correction(profile):
    address = link_to(site, 30, usual_lists())
    with Browser(profile, address) as browser:
        expect_seats(browser, "the first visit", "15 9 5 1")
        browser.quit()
    with Browser(profile, site) as browser:
        expect_seats(browser, "the second visit", "15 9 5 1")
        browser.type("Votes for list 2", "3600")
        time.sleep(1.5)
    check_both_answers("the same link", profile, address, "15 10 4 1", "15 9 5 1")


for check in [crash_after_a_new_count, crash_after_a_correction]:
    with scratch_folder() as folder:
        check(f"{folder}/profile")
