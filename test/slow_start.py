#!/usr/bin/env python3
"""Plays the built page in Chromium, with a sound that's slow to start."""
import sys
import time

sys.dont_write_bytecode = True
from support.browser import downloads_held, run_checks, wait_for
from support.page import READY, WARNING, expect_first_pair, expect_warning_after_five_seconds

NO_ANSWER = "() => new Promise(() => {})"


def a_pair_waits_for_a_slow_script(tab):
    tab.click("Listen")
    with downloads_held():
        tab.click("Start a round")
        time.sleep(1.5)

    expect_first_pair(tab)


def a_suspension_while_the_script_loads_interrupts_the_pair(tab):
    tab.click("Listen")
    with downloads_held():
        tab.click("Start a round")
        time.sleep(0.5)
        wait_for("the sound", lambda: tab.ask("tap.newest?.state") == "running")
        tab.ask("tap.newest.suspend()")
        time.sleep(1.0)

    time.sleep(5.5)
    assert tab.shows(READY) and not tab.shows(WARNING), "a silent pair can be answered"
    tab.press("ArrowUp")
    assert tab.shows(READY) and tab.shows("Pair 1 of 12")
    tab.click("Play the pair")
    expect_first_pair(tab)


def a_pair_gives_up_on_a_browser_that_never_answers(tab):
    tab.click("Listen")
    with tab.replacing("AudioContext.prototype.resume", NO_ANSWER):
        expect_warning_after_five_seconds(tab, "Start a round")
        assert tab.shows(READY)

    tab.click("Play the pair")
    expect_first_pair(tab)


def play_warns_of_a_browser_that_never_answers(tab):
    with tab.replacing("AudioContext.prototype.resume", NO_ANSWER):
        expect_warning_after_five_seconds(tab, "Start the sound")


run_checks(
    a_pair_waits_for_a_slow_script,
    a_suspension_while_the_script_loads_interrupts_the_pair,
    a_pair_gives_up_on_a_browser_that_never_answers,
    play_warns_of_a_browser_that_never_answers,
)
