#!/usr/bin/env python3
"""Points at the rows of both tables in Chromium, and checks that no pixel changes."""
import sys

sys.dont_write_bytecode = True
from support.browser import run_checks
from support.page import seat_ana_and_ben, wait_for_question


def picture_with_mouse_on(tab, selector):
    tab.call("Input.dispatchMouseEvent", type="mouseMoved", **tab.middle_of(selector))
    return tab.once_still(lambda: tab.call("Page.captureScreenshot")["data"])


def expect_unlit_rows(tab, table):
    before = picture_with_mouse_on(tab, "h1")
    for row in [1, 2, 6]:
        after = picture_with_mouse_on(tab, f"tbody tr:nth-child({row}) td:last-child")
        assert after == before, f"pointing at row {row} of {table} draws something"


def pointing_at_a_row_draws_nothing(tab):
    seat_ana_and_ben(tab)
    for button in ["Listen", "Listen together", "Start together"]:
        tab.click(button)
    for place in range(1, 13):
        wait_for_question(tab, place)
        tab.press("w")
        tab.press("ArrowUp" if place % 2 else "ArrowDown")

    expect_unlit_rows(tab, "the reveal")
    tab.click("Compare your circles")
    expect_unlit_rows(tab, "the comparison")


run_checks(pointing_at_a_row_draws_nothing)
