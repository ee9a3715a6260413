#!/usr/bin/env python3
# Whatever a crash has taken, a link must do what it does after a clean exit. A crash puts the
# browser's local storage back to some earlier state, so this does that for each pair of states.
# Nothing is killed here. For a real crash, see link_after_killed_browser.
import json, sys, time

sys.dont_write_bytecode = True
from chromium import new_browser, serve_site
from counts import link_to, lists_with_votes

site = serve_site()
shared_address = link_to(site, 30, lists_with_votes(5000, 3000))
OST = "Votes for list 2"

NOTE_SAVES = """
    const setItem = Storage.prototype.setItem
    window.saves = []
    Storage.prototype.setItem = function (key, text) { saves.push(`${text}`); setItem.call(this, key, text) }"""

# The first database that the page opens answers 5 s late.
SLOW_DISK = """
    const openNow = IDBFactory.prototype.open
    IDBFactory.prototype.open = function (...given) {
        IDBFactory.prototype.open = openNow
        const request = openNow.apply(this, given)
        request.addEventListener("success", event => {
            event.stopImmediatePropagation()
            setTimeout(() => request.dispatchEvent(new Event("success")), 5000)
        }, {once: true})
        return request
    }"""


def leave(browser):
    """Goes to an address that shares the page's storage, but doesn't run the page."""
    time.sleep(1)  # A save takes a moment to reach the disk.
    browser.send("Page.navigate", url=site + "elsewhere")
    browser.expect("leaving", lambda: browser.run("location.pathname"), "/elsewhere")
    return browser.run("({...localStorage})")


def put_back(browser, storage):
    browser.run(f"localStorage.clear(); Object.assign(localStorage, {json.dumps(storage)})")


def on_each_load(browser, code):
    browser.send("Page.enable")
    browser.send("Page.addScriptToEvaluateOnNewDocument", source=code)


def enter(browser, state):
    """Starts from a blank sheet, so that nothing is asked on the way."""
    def agree():
        if browser.texts("dialog h2"):
            browser.click("Replace")
        return browser.value(OST), browser.texts("dialog h2")

    browser.click("New count")
    browser.expect("a new count", agree, ("", []))
    if state == "the link's figures":
        browser.visit(shared_address)
        browser.expect(state, lambda: browser.value(OST), "3000")
    elif state == "one's own figures":
        browser.type(OST, "3600")


def shown(browser):
    return browser.texts("dialog h2"), browser.value(OST), "couldn’t be read" in browser.texts("body")[0]


AFTER_A_CLEAN_EXIT = {
    "a blank sheet": ([], "3000", False),
    "the link's figures": ([], "3000", False),
    "one's own figures": (["Open the count in this link?"], "3600", False),
}

with new_browser(site) as browser:
    earlier = {"nothing": leave(browser)}
    for state in AFTER_A_CLEAN_EXIT:
        browser.visit(site)
        enter(browser, state)
        earlier[state] = leave(browser)
    earlier["a damaged save"] = {key: text[:40] if '"seats"' in text else text
                                 for key, text in earlier["one's own figures"].items()}

    on_each_load(browser, NOTE_SAVES)
    browser.visit(site)
    for latest, wanted in AFTER_A_CLEAN_EXIT.items():
        for left, storage in earlier.items():
            enter(browser, latest)
            leave(browser)
            put_back(browser, storage)
            browser.visit(shared_address)
            time.sleep(0.5)  # The right answer has to last, and not just show for a moment.
            what = f"{latest} entered, and {left} left by the crash"
            browser.expect(what, lambda: shown(browser), wanted)
            if browser.texts("dialog h2"):
                # Such a save could land on the count that another tab has just got back.
                if browser.run("saves.some(text => text.includes('Nord'))"):
                    sys.exit(f"{what}: the link was saved before the question")
                browser.click("Keep mine")

    leave(browser)
    put_back(browser, earlier["a blank sheet"])
    on_each_load(browser, SLOW_DISK)
    browser.visit(shared_address)
    browser.expect("a slow disk, before it answers", lambda: shown(browser), AFTER_A_CLEAN_EXIT["a blank sheet"])
    browser.expect("a slow disk, once it answers", lambda: shown(browser), AFTER_A_CLEAN_EXIT["one's own figures"])
