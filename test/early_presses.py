#!/usr/bin/env python3
"""Answers in Chromium by a pen and as screen readers do, which a page test can't."""
import sys

sys.dont_write_bytecode = True
from support.browser import run_checks, wait_for
from support.page import QUESTION, seat_ana_and_ben, wait_for_question

BUTTON = "document.querySelector('.answer.up')"


def pen(tab, kind, point):
    options = {"button": "left", "clickCount": 1, "pointerType": "pen"}
    tab.call("Input.dispatchMouseEvent", type=kind, **options, **point)


def by_pen(tab):
    for kind in ["mousePressed", "mouseReleased"]:
        pen(tab, kind, tab.middle_of(".answer.up"))


def by_a_bare_click(tab):
    tab.ask(f"{BUTTON}.click()")


def by_a_pretended_mouse(tab):
    for kind in ["mousedown", "mouseup", "click"]:
        tab.ask(f"{BUTTON}.dispatchEvent(new MouseEvent('{kind}', {{ bubbles: true, detail: 1 }}))")


def expect_only_fresh_presses(tab):
    for place, answer in enumerate([by_pen, by_a_bare_click, by_a_pretended_mouse], start=1):
        def is_waiting():
            return tab.shows(f"Pair {place} of 12") and not tab.shows("has answered")

        point = tab.middle_of(".answer.up")
        pen(tab, "mousePressed", point)
        tab.press("r")
        wait_for("the replay", lambda: not tab.shows(QUESTION))
        wait_for_question(tab, place)
        pen(tab, "mouseReleased", point)
        assert is_waiting(), "a pen that was held through a replay answered"
        answer(tab)
        wait_for(f"an answer {answer.__name__}", lambda: not is_waiting())
        if tab.shows("has answered"):
            tab.press("ArrowUp")


def only_a_fresh_press_answers_alone(tab):
    for button in ["Listen", "Start a round"]:
        tab.click(button)
    expect_only_fresh_presses(tab)


def only_a_fresh_press_answers_for_two(tab):
    seat_ana_and_ben(tab)
    for button in ["Listen", "Listen together", "Start together"]:
        tab.click(button)
    expect_only_fresh_presses(tab)


def a_pen_answers_only_on_the_button_where_it_came_down(tab):
    """A pen keeps its id from one press to the next, and isn't tied to its button as a finger is."""
    def slide(start, end):
        pen(tab, "mousePressed", tab.middle_of(start))
        for kind in ["mouseMoved", "mouseReleased"]:
            pen(tab, kind, tab.middle_of(end))
        assert not tab.shows("has answered"), f"a pen that slid from {start} to {end} answered"

    seat_ana_and_ben(tab)
    for button in ["Listen", "Listen together", "Start together"]:
        tab.click(button)
    wait_for_question(tab, 1)
    slide(".answer.up", ".answer.down")
    for key in ["w", "ArrowUp"]:
        tab.press(key)
    wait_for_question(tab, 2)
    slide(".answer.down", ".answer.up")


run_checks(
    only_a_fresh_press_answers_alone,
    only_a_fresh_press_answers_for_two,
    a_pen_answers_only_on_the_button_where_it_came_down,
)
