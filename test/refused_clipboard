#!/usr/bin/env python3
# Presses Copy link in a browser that won't write to its clipboard. A page test's always does.
import sys

sys.dont_write_bytecode = True
from chromium import new_browser, serve_site

REFUSAL = "This browser wouldn’t copy the link."

with new_browser(serve_site()) as browser:
    browser.send("Browser.setPermission", permission={"name": "clipboard-write"}, setting="denied")
    browser.click("Copy link")
    browser.expect("the refusal", lambda: REFUSAL in browser.texts("body")[0], True)
