#!/usr/bin/env python3
"""Plays the built page in Chromium, with a synthesizer that takes over five seconds to download."""
import sys
import time

sys.dont_write_bytecode = True
from support.browser import downloads_slowed, run_checks, wait_for
from support.page import WARNING, expect_first_pair, expect_warning_after_five_seconds
from support.sound import expect_sound


def the_next_press_tries_a_stalled_download_again(tab):
    tab.click("Listen")
    with downloads_slowed(3600):
        expect_warning_after_five_seconds(tab, "Start a round")

    tab.click("Play the pair")
    expect_first_pair(tab)


def a_slow_download_finishes_however_often_it_is_pressed_for(tab):
    def press_and_look():
        tab.touch(".pole")
        time.sleep(0.3)
        return tab.ask("!!tap.context")

    with downloads_slowed(6):
        wait_for("the script", press_and_look)

    expect_sound(tab, "C")
    assert not tab.shows(WARNING)


run_checks(
    the_next_press_tries_a_stalled_download_again,
    a_slow_download_finishes_however_often_it_is_pressed_for,
)
