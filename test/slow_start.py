#!/usr/bin/env python3
"""Plays the built page in Chromium, with a sound that's slow to start."""
import sys
import time

sys.dont_write_bytecode = True
from support.browser import downloads_held, downloads_slowed, run_checks, wait_for
from support.sound import expect_sound, is_pair

WARNING = "The sound couldn't start."
READY = "Ready when you are."
QUESTION = "Did it go up or down?"
NO_ANSWER = "() => new Promise(() => {})"


def press_up(tab):
    for kind in ["keyDown", "keyUp"]:
        tab.call("Input.dispatchKeyEvent", type=kind, key="ArrowUp", code="ArrowUp")


def expect_first_pair(tab):
    """Both of its notes sound, and it can then be answered."""
    wait_for("the question", lambda: tab.shows(QUESTION))
    assert is_pair(tab.ask("tap.blocks.flat()"), tab.ask("tap.context.sampleRate"))
    assert not tab.shows(WARNING)
    press_up(tab)
    wait_for("the next pair", lambda: tab.shows("Pair 2 of 12"))


def a_pair_waits_for_a_slow_script(tab):
    tab.click("Listen")
    with downloads_held():
        tab.click("Start a round")
        time.sleep(1.5)

    expect_first_pair(tab)


def a_suspension_while_the_script_loads_interrupts_the_pair(tab):
    tab.click("Listen")
    with downloads_held():
        tab.click("Start a round")
        time.sleep(0.5)
        wait_for("the sound", lambda: tab.ask("tap.newest?.state") == "running")
        tab.ask("tap.newest.suspend()")
        time.sleep(1.0)

    time.sleep(5.5)
    assert tab.shows(READY) and not tab.shows(WARNING), "a silent pair can be answered"
    press_up(tab)
    assert tab.shows(READY) and tab.shows("Pair 1 of 12")
    tab.click("Play the pair")
    expect_first_pair(tab)


def expect_warning_after_five_seconds(tab, button):
    pressed = time.monotonic()
    tab.click(button)
    wait_for("the warning", lambda: tab.shows(WARNING))
    assert time.monotonic() - pressed >= 5, "the warning came early"


def a_pair_gives_up_on_a_browser_that_never_answers(tab):
    tab.click("Listen")
    with tab.replacing("AudioContext.prototype.resume", NO_ANSWER):
        expect_warning_after_five_seconds(tab, "Start a round")
        assert tab.shows(READY)

    tab.click("Play the pair")
    expect_first_pair(tab)


def so_does_a_performance(tab):
    with tab.replacing("AudioContext.prototype.resume", NO_ANSWER):
        expect_warning_after_five_seconds(tab, "Start the sound")


def the_next_press_tries_a_stalled_download_again(tab):
    tab.click("Listen")
    with downloads_slowed(3600):
        expect_warning_after_five_seconds(tab, "Start a round")

    tab.click("Play the pair")
    expect_first_pair(tab)


def a_slow_download_finishes_however_often_it_is_pressed_for(tab):
    def press_and_look():
        tab.touch(".pole")
        time.sleep(0.3)
        return tab.ask("!!tap.context")

    with downloads_slowed(6):
        wait_for("the script", press_and_look)

    expect_sound(tab, "C")
    assert not tab.shows(WARNING)


run_checks(
    a_pair_waits_for_a_slow_script,
    a_suspension_while_the_script_loads_interrupts_the_pair,
    a_pair_gives_up_on_a_browser_that_never_answers,
    so_does_a_performance,
    a_slow_download_finishes_however_often_it_is_pressed_for,
    the_next_press_tries_a_stalled_download_again,
)
