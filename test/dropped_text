#!/usr/bin/env python3
# Drops text into two fields while another window has the focus, as when cells are dragged from a
# spreadsheet. The page isn't told then that a field was left, which doesn't happen in a page test.
import sys

sys.dont_write_bytecode = True
from chromium import new_browser, serve_site

FIELDS = ["Votes for list 1", "Votes for list 2"]


def drop(browser, label, text):
    box = browser.run(f"{browser.control(label)}.getBoundingClientRect().toJSON()")
    for stage in ["dragEnter", "dragOver", "drop"]:
        browser.send("Input.dispatchDragEvent", type=stage,
                     x=box["x"] + box["width"] / 2, y=box["y"] + box["height"] / 2,
                     data={"items": [{"mimeType": "text/plain", "data": text}], "dragOperationsMask": 1})
    browser.expect(f"the drop into {label}", lambda: browser.value(label), text)


with new_browser(serve_site()) as browser:
    browser.click("New count")
    browser.expect("a new count", lambda: browser.value(FIELDS[0]), "")
    browser.send("Target.activateTarget", **browser.send("Target.createTarget", url="about:blank"))
    browser.expect("the page loses the focus", lambda: browser.run("document.hasFocus()"), False)
    for label, text in zip(FIELDS, ["5000", "3000"]):
        drop(browser, label, text)

    browser.click("Undo")
    browser.expect("Undo", lambda: [browser.value(label) for label in FIELDS], ["5000", ""])
