#!/usr/bin/env python3
# Whatever a crash has taken, a link must do what it does after a clean exit. A crash puts the
# browser's local storage back to some earlier state, so this does that for each pair of states.
import json, sys, tempfile, time

sys.dont_write_bytecode = True
from chromium import Browser, link_to, serve_site

site = serve_site()
link = site + link_to(30, [{"name": "Nord", "votes": "5000", "color": 0}, {"name": "Ost", "votes": "3000", "color": 0}])
OST = "Votes for list 2"

NOTE_SAVES = """
    const setItem = Storage.prototype.setItem
    window.saves = []
    Storage.prototype.setItem = function (key, text) { saves.push(`${text}`); setItem.call(this, key, text) }"""

# The first database that the page opens answers 5 s late.
SLOW_DISK = """
    const openNow = IDBFactory.prototype.open
    IDBFactory.prototype.open = function (...given) {
        IDBFactory.prototype.open = openNow
        const request = openNow.apply(this, given)
        request.addEventListener("success", event => {
            event.stopImmediatePropagation()
            setTimeout(() => request.dispatchEvent(new Event("success")), 5000)
        }, {once: true})
        return request
    }"""


def leave():
    """Goes to an address that shares the page's storage, but doesn't run the page."""
    time.sleep(1)  # A save takes a moment to reach the disk.
    browser.send("Page.navigate", url=site + "elsewhere")
    browser.expect("leaving", lambda: browser.run("location.pathname"), "/elsewhere")
    return browser.run("({...localStorage})")


def visit(address):
    browser.send("Page.navigate", url=address)
    browser.expect("the page opens", lambda: browser.run("!!document.querySelector('#seats')"), True)


def put_back(storage):
    browser.run(f"localStorage.clear(); Object.assign(localStorage, {json.dumps(storage)})")


def on_each_load(code):
    browser.send("Page.enable")
    browser.send("Page.addScriptToEvaluateOnNewDocument", source=code)


def enter(state):
    """Starts from a blank sheet, so that nothing is asked on the way."""
    def agree():
        if browser.texts("dialog h2"):
            browser.click("Replace")
        return browser.value(OST), browser.texts("dialog h2")

    browser.click("New count")
    browser.expect("a new count", agree, ("", []))
    if state == "the link's figures":
        visit(link)
        browser.expect(state, lambda: browser.value(OST), "3000")
    elif state == "one's own figures":
        browser.type(OST, "3600")


def shown():
    return browser.texts("dialog h2"), browser.value(OST), "couldn’t be read" in browser.texts("body")[0]


AFTER_A_CLEAN_EXIT = {
    "a blank sheet": ([], "3000", False),
    "the link's figures": ([], "3000", False),
    "one's own figures": (["Open the count in this link?"], "3600", False),
}

with tempfile.TemporaryDirectory(ignore_cleanup_errors=True) as profile, Browser(profile, site) as browser:
    earlier = {"nothing": leave()}
    for state in AFTER_A_CLEAN_EXIT:
        visit(site)
        enter(state)
        earlier[state] = leave()
    earlier["a damaged save"] = {key: text[:40] if '"seats"' in text else text
                                 for key, text in earlier["one's own figures"].items()}

    on_each_load(NOTE_SAVES)
    visit(site)
    for latest, wanted in AFTER_A_CLEAN_EXIT.items():
        for left, storage in earlier.items():
            enter(latest)
            leave()
            put_back(storage)
            visit(link)
            time.sleep(0.5)  # The right answer has to last, and not just show for a moment.
            what = f"{latest} entered, and {left} left by the crash"
            browser.expect(what, shown, wanted)
            if browser.texts("dialog h2"):
                # Such a save could land on the count that another tab has just got back.
                if browser.run("saves.some(text => text.includes('Nord'))"):
                    sys.exit(f"{what}: the link was saved before the question")
                browser.click("Keep mine")

    leave()
    put_back(earlier["a blank sheet"])
    on_each_load(SLOW_DISK)
    visit(link)
    browser.expect("a slow disk, before it answers", shown, AFTER_A_CLEAN_EXIT["a blank sheet"])
    browser.expect("a slow disk, once it answers", shown, AFTER_A_CLEAN_EXIT["one's own figures"])
