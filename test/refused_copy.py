#!/usr/bin/env python3
"""Has Chromium refuse to copy a listener's link, which a page test can't."""
import sys

sys.dont_write_bytecode = True
from support.browser import run_checks, wait_for
from support.page import store_roster

REFUSE = "() => Promise.reject(new DOMException('no', 'NotAllowedError'))"
ADVICE = "This browser wouldn't copy it. Select the link instead."


def a_link_that_is_not_copied_can_be_selected(tab):
    store_roster(tab, "Ana", rounds=12)
    tab.visit()
    for button in ["Compare", "Share"]:
        tab.click(button)
    with tab.replacing("Clipboard.prototype.writeText", REFUSE):
        tab.click("Copy the link")
        wait_for("the advice", lambda: tab.shows(ADVICE))


run_checks(a_link_that_is_not_copied_can_be_selected)
