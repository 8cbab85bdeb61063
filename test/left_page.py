#!/usr/bin/env python3
"""Leaves the page in the middle of a pair, and comes back to it as Chromium has kept it."""
import sys
import time

sys.dont_write_bytecode = True
from support.browser import run_checks, wait_for
from support.page import QUESTION, READY, seat_ana_and_ben, wait_for_question

LIT_LAMP = "(document.querySelector('.lamp.on')?.textContent ?? '')"


def start_round(tab):
    tab.call("Page.navigate", url=f"{tab.address}icon.svg")
    tab.visit()
    seat_ana_and_ben(tab)
    for button in ["Listen", "Start a round"]:
        tab.click(button)


def answer(tab, place):
    wait_for_question(tab, place)
    tab.press("ArrowUp")
    wait_for("the next pair", lambda: tab.shows(f"Pair {place + 1} of 12"))


def back_and_forward(tab):
    history = tab.call("Page.getNavigationHistory")
    earlier, own = history["entries"][history["currentIndex"] - 1:][:2]
    tab.call("Page.navigateToHistoryEntry", entryId=earlier["id"])
    time.sleep(2.5)
    tab.call("Page.navigateToHistoryEntry", entryId=own["id"])
    wait_for("the page that was kept", lambda: tab.ask("!!document.querySelector('#progress')"))


def elsewhere_and_back(tab):
    """This is quick enough that the pair's timers aren't all due on its return."""
    tab.call("Page.navigate", url=f"{tab.address}icon.svg")
    wait_for("the other page", lambda: tab.ask("location.pathname.endsWith('.svg')"))
    history = tab.call("Page.getNavigationHistory")
    tab.call("Page.navigateToHistoryEntry", entryId=history["entries"][-2]["id"])
    wait_for("the page that was kept", lambda: tab.ask("!!document.querySelector('#progress')"))


def is_cut(tab, leave, lit_lamp):
    """Leaves while that lamp is lit. A slow machine may miss the moment, and then gives False."""
    tab.press("r")
    tab.ask("void (onpagehide = () => globalThis.leftAt = document.body.innerText)")
    wait_for("the pause", lambda: tab.shows("Listen…"))
    wait_for("the moment", lambda: tab.ask(LIT_LAMP) == lit_lamp or not tab.shows("Listen…"))
    leave(tab)
    return QUESTION not in tab.ask("leftAt")


def expect_refusal(tab, place):
    for _ in range(2):
        tab.press("ArrowUp")
        tab.press("l")
        assert tab.shows(READY), "the page went on with a pair that was cut"
        assert tab.shows(f"Pair {place} of 12"), "the page didn't keep its place"
        time.sleep(0.7)
    tab.click("Play the pair")
    answer(tab, place)


def a_pair_that_back_cuts_has_to_be_heard_again(tab):
    start_round(tab)
    for place in [1, 2, 3]:
        answer(tab, place)
    for place, lit_lamp in [(4, "1"), (5, "2")]:
        wait_for("a pair that's cut", lambda: is_cut(tab, back_and_forward, lit_lamp))
        expect_refusal(tab, place)


def leaving_costs_a_replay_just_if_the_pair_was_not_over(tab):
    start_round(tab)
    for place, lit_lamp in enumerate(["", "1", "2"], start=1):
        wait_for("a pair that's cut", lambda: is_cut(tab, elsewhere_and_back, lit_lamp))
        expect_refusal(tab, place)

    wait_for_question(tab, 4)
    elsewhere_and_back(tab)
    answer(tab, 4)


run_checks(
    a_pair_that_back_cuts_has_to_be_heard_again,
    leaving_costs_a_replay_just_if_the_pair_was_not_over,
)
