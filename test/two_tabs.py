#!/usr/bin/env python3
"""Has tabs of one Chromium save at the same moment, and checks that they all keep everything."""
import sys
import time

sys.dont_write_bytecode = True
from support.browser import run_checks, wait_for
from support.page import store_roster, wait_for_question

ANA, BEN = "Ana 3 rounds, sent by link", "Ben 3 rounds, sent by link"

# This speeds up the pairs, and leaves the sound its five seconds to start.
HURRY = "{ const wait = setTimeout; setTimeout = (run, ms) => wait(run, ms < 2000 ? ms / 50 : ms) }"


def start_over(tab):
    tab.ask("localStorage.clear()")
    store_roster(tab, "Me", rounds=20)
    tab.visit()


def stall_until(moment):
    """A script that holds up a tab's saves, so that two tabs both read before either writes."""
    return f"""{{
        const save = Storage.prototype.setItem;
        Storage.prototype.setItem = function (key, text) {{
          while (key.startsWith("listeners") && Date.now() < {moment * 1000});
          save.call(this, key, text);
        }};
    }}"""


def open_link(tab, name, number, saves_at):
    tab.call("Page.addScriptToEvaluateOnNewDocument", source=stall_until(saves_at))
    link = f"{tab.address}#circle-{name.encode().hex()}-{number}-3{'-0' * 12}"
    tab.ask(f"void (location = '{link}')")


def regulars(tab):
    script = "[...document.querySelectorAll('.who')].map(it => it.innerText)"
    return sorted(" ".join(text.split()) for text in tab.ask(script))


def expect_settled(tabs, *wanted):
    for is_reloaded in [False, True]:
        for tab in tabs:
            tab.call("Page.bringToFront")
            if is_reloaded:
                tab.visit()
            tab.click("Compare")
            wait_for(f"just {wanted}", lambda: regulars(tab) == sorted(wanted))


def two_links_at_once_both_join(tab):
    for stall in [0, 0, 1, 1]:
        start_over(tab)
        anas, bens = tab.another(), tab.another()
        moment = time.time() + stall
        open_link(anas, "Ana", 7, moment)
        open_link(bens, "Ben", 8, moment)
        time.sleep(stall + 1)
        expect_settled([anas, bens], "Me 20 rounds", ANA, BEN)
        for opened in [anas, bens]:
            opened.call("Page.close")


def a_round_that_ends_as_a_link_loads_counts_once(tab):
    tab.call("Page.addScriptToEvaluateOnNewDocument", source=HURRY)
    for lead in [-0.1, 0.1]:
        start_over(tab)
        anas = tab.another()
        tab.call("Page.bringToFront")
        tab.click("Listen")
        tab.click("Play another round")
        for place in range(1, 13):
            wait_for_question(tab, place)
            if place == 12:
                moment = time.time() + 1
                tab.ask(stall_until(moment - lead))
                open_link(anas, "Ana", 7, moment)
            tab.press("ArrowUp")

        time.sleep(1)
        expect_settled([anas, tab], "Me 21 rounds", ANA)
        tab.touch("[aria-label='Remove Ana']")
        tab.touch("dialog .danger")
        expect_settled([tab, anas], "Me 21 rounds")
        anas.call("Page.close")


run_checks(two_links_at_once_both_join, a_round_that_ends_as_a_link_loads_counts_once)
