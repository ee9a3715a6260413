#!/usr/bin/env python3
# Gives Undo and Redo as the browser's own menus do, with no key. A page test can't do this.
import sys

sys.dont_write_bytecode = True
from chromium import new_browser, serve_site
from counts import link_to, usual_lists

with new_browser(link_to(serve_site(), 30, usual_lists())) as browser:
    def undo():
        browser.send("Input.dispatchKeyEvent", type="rawKeyDown", commands=["undo"])

    def votes():
        return browser.run("[...document.querySelectorAll('.entry .votes')].map(it => it.value).join(' ')")

    browser.expect("the link", votes, "5000 3000 1600 400")
    browser.type("Votes for list 2", "3600")
    browser.click("Remove list 4")
    browser.expect("the removal", votes, "5000 3600 1600")
    undo()
    browser.expect("Undo", votes, "5000 3600 1600 400")

    box = "Candidates, one to a line"
    for button in ["Candidates of list 4", "Paste candidates into list 4"]:
        browser.click(button)
    browser.type(box, "Huber")
    for _ in range(10):
        undo()
    browser.expect("the paste box", lambda: browser.value(box), "")
    browser.expect("the sheet behind it", votes, "5000 3600 1600 400")
