#!/usr/bin/env python3
"""Plays the built page in Chromium, and measures the samples that reach its loudspeaker."""
import sys
import time

sys.dont_write_bytecode = True
from support.browser import run_checks, site_down, wait_for
from support.sound import NOTES, expect_sound, is_pair, record

REFUSAL = "new DOMException('no', 'InvalidStateError')"


def every_file_that_the_page_names_is_found(tab):
    for address in tab.ask("[...document.head.children].map(it => it.href || it.src)"):
        assert not address or tab.ask(f"fetch('{address}').then(it => it.ok)"), address


def twelve_steps_go_round(tab):
    assert tab.ask("tap.context") is None, "the page made a sound before it was asked"
    tab.click("Start the sound")
    expect_sound(tab, "C")
    for note in reversed(NOTES):
        tab.click("Step down")
        expect_sound(tab, note)

    tab.key("keyDown", "f")
    expect_sound(tab, "C", "G")
    tab.key("keyUp", "f")
    expect_sound(tab, "C")
    tab.click("Stop the sound")
    expect_sound(tab)


def a_finger_starts_the_sound_even_after_an_interruption(tab):
    for _ in range(2):
        tab.touch(".pole")
        expect_sound(tab, "C")
        tab.ask("tap.context.suspend()")


def expect_recovery(tab, mishap):
    """Whatever keeps the sound from starting, the page says so, and a later press starts it."""
    with mishap:
        tab.click("Start the sound")
        wait_for("the warning", lambda: tab.shows("The sound couldn't start."))

    tab.touch(".pole")
    expect_sound(tab, "C")
    assert not tab.shows("The sound couldn't start.")


def the_sound_starts_once_the_network_is_back(tab):
    expect_recovery(tab, site_down())


def the_sound_starts_once_the_browser_gives_a_context(tab):
    expect_recovery(tab, tab.replacing("AudioContext", f"function () {{ throw {REFUSAL} }}"))


def the_sound_starts_once_the_device_is_free(tab):
    refuse = f"() => Promise.reject({REFUSAL})"
    expect_recovery(tab, tab.replacing("AudioContext.prototype.resume", refuse))


def a_pair_is_half_an_octave_apart(tab):
    def hear_pair():
        tab.click("Hear it again")
        return is_pair(*record(tab, 3.0))

    tab.click("Listen")
    tab.click("Start a round")
    tab.middle_of("button", "It went up")
    wait_for("two notes half an octave apart", hear_pair)
    expect_sound(tab)


def an_interrupted_pair_has_to_be_heard_again(tab):
    """That holds wherever the interruption falls, and whether or not the sound comes back."""

    def is_refused_after_interruption(lit_lamp, comes_back):
        tab.click("Hear it again")
        wait_for("the pause", lambda: tab.shows("Listen…"))
        wait_for("the sound", lambda: tab.ask("tap.context?.state") == "running")
        is_due = f"(document.querySelector('.lamp.on')?.textContent ?? '') == '{lit_lamp}'"
        wait_for("the moment", lambda: tab.ask(is_due) or not tab.shows("Listen…"))
        tab.ask("tap.context.suspend()")
        if comes_back:
            time.sleep(0.1)
            tab.ask("tap.context.resume()")
        wait_for("the pair to end", lambda: not tab.shows("Listen…"))
        return tab.ask("document.querySelector('.answer').disabled")

    tab.click("Listen")
    tab.click("Start a round")
    for number, case in enumerate([("", False), ("1", True), ("2", False)], start=2):
        # A slow machine may miss the moment, and then tries again.
        wait_for(f"a refusal of {case}", lambda: is_refused_after_interruption(*case))
        tab.click("Play the pair")
        tab.click("It went up")
        wait_for("the next pair", lambda: tab.shows(f"Pair {number} of 12"))


run_checks(
    every_file_that_the_page_names_is_found,
    twelve_steps_go_round,
    a_finger_starts_the_sound_even_after_an_interruption,
    the_sound_starts_once_the_network_is_back,
    the_sound_starts_once_the_browser_gives_a_context,
    the_sound_starts_once_the_device_is_free,
    a_pair_is_half_an_octave_apart,
    an_interrupted_pair_has_to_be_heard_again,
)
