#!/usr/bin/env python3
"""Answers a pair for two each way in Chromium, and compares all that the other could make out."""
import json
import sys

sys.dont_write_bytecode = True
from support.browser import run_checks, wait_for
from support.page import seat_ana_and_ben, wait_for_question


def button(way):
    return f"[aria-label='Ana: it went {way}']"


def by_finger(tab, way):
    tab.touch(button(way))


def by_mouse(tab, way):
    point = tab.middle_of(button(way))
    tab.call("Input.dispatchMouseEvent", type="mouseMoved", **point)
    for kind in ["mousePressed", "mouseReleased"]:
        tab.call("Input.dispatchMouseEvent", type=kind, button="left", clickCount=1, **point)


def by_enter(tab, way):
    tab.ask(f"document.querySelector({json.dumps(button(way))}).focus()")
    tab.press("Enter", text="\r")


def look(tab):
    """The markup, the pixels, and what a screen reader is given, which includes the focus."""
    nodes = tab.call("Accessibility.getFullAXTree")["nodes"]
    return {
        "markup": tab.ask("document.querySelector('main').innerHTML"),
        "pixels": tab.call("Page.captureScreenshot")["data"],
        "speech": [
            (it["role"], it.get("name", {}).get("value"), it.get("properties"))
            for it in nodes if not it["ignored"]
        ],
    }


def look_once_still(tab):
    return tab.once_still(lambda: look(tab))


def looks_after(tab, answer, way):
    """Looks once Ana has answered, and again when her buttons are back for the next pair."""
    tab.click("Listen together")
    tab.click("Start together")
    wait_for_question(tab, 1)
    answer(tab, way)
    wait_for("her answer", lambda: tab.shows("has answered"))
    looks = [look_once_still(tab)]
    tab.press("ArrowUp")
    wait_for_question(tab, 2)
    looks.append(look_once_still(tab))
    tab.click("Drop this round")
    tab.touch("dialog .danger")
    return looks


def expect_secret(tab, answer):
    seat_ana_and_ben(tab)
    tab.click("Listen")
    for up, down in zip(looks_after(tab, answer, "up"), looks_after(tab, answer, "down")):
        for sense in up:
            assert up[sense] == down[sense], f"the {sense} can tell up from down"


def a_finger_leaves_no_trace(tab):
    expect_secret(tab, by_finger)


def a_mouse_leaves_no_trace(tab):
    expect_secret(tab, by_mouse)


def enter_on_a_button_leaves_no_trace(tab):
    expect_secret(tab, by_enter)


run_checks(a_finger_leaves_no_trace, a_mouse_leaves_no_trace, enter_on_a_button_leaves_no_trace)
