#!/usr/bin/env python3
# Presses Copy link in a browser that won't write to its clipboard. A page test's always does.
import sys, tempfile

sys.dont_write_bytecode = True
from chromium import Browser, serve_site

REFUSAL = "This browser wouldn’t copy the link."

with tempfile.TemporaryDirectory(ignore_cleanup_errors=True) as profile, Browser(profile, serve_site()) as browser:
    browser.send("Browser.setPermission", permission={"name": "clipboard-write"}, setting="denied")
    browser.click("Copy link")
    browser.expect("the refusal", lambda: REFUSAL in browser.texts("body")[0], True)
