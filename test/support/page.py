"""What the page says, and the steps on it that the scripts share."""
import json
import time

from .browser import wait_for
from .sound import is_pair

WARNING = "The sound couldn't start."
READY = "Ready when you are."
QUESTION = "Did it go up or down?"


def store_roster(tab, *names, rounds=0):
    """Saves these listeners as an earlier page did. They have heard every pair go up."""
    answers = {"tally": {"rounds": rounds, "falls": [0] * 12}} if rounds else {}
    listeners = [{"id": i, "name": name, **answers} for i, name in enumerate(names, start=1)]
    saved = json.dumps({"listeners": listeners})
    tab.ask(f"localStorage.setItem('listeners', {json.dumps(saved)})")


def seat_ana_and_ben(tab):
    store_roster(tab, "Ana", "Ben")
    tab.ask("dispatchEvent(new StorageEvent('storage', { storageArea: localStorage }))")


def wait_for_question(tab, place):
    """Waits until the pair with this number has played, and can be answered."""
    pair = f"Pair {place} of 12"
    wait_for(f"the question about {pair}", lambda: tab.shows(pair) and tab.shows(QUESTION))


def hear_pair(tab):
    """A machine that stalls loses samples. Then, and only then, this plays the pair again."""
    lags = []

    def is_over():
        if tab.ask("tap.context?.state") == "running":
            lags.append(tab.ask("performance.now() / 1000 - tap.context.currentTime"))
        return tab.shows(QUESTION) and tab.ask("tap.blocks.at(-1)?.every(it => it * it < 1e-6)")

    wait_for("the question", is_over)
    if is_pair(tab.ask("tap.blocks.flat()"), tab.ask("tap.context.sampleRate")):
        return True
    assert lags and max(lags) - min(lags) > 0.1, "the pair's notes didn't sound"
    tab.ask("tap.blocks = []")
    tab.click("Hear it again")
    wait_for("the pause", lambda: not tab.shows(QUESTION))


def expect_first_pair(tab):
    """Both of its notes sound, and it can then be answered."""
    wait_for("a pair that's heard whole", lambda: hear_pair(tab))
    assert not tab.shows(WARNING), "the warning outlasted the silence"
    tab.press("ArrowUp")
    wait_for("the next pair", lambda: tab.shows("Pair 2 of 12"))


def expect_warning_after_five_seconds(tab, button):
    pressed = time.monotonic()
    tab.click(button)
    wait_for("the warning", lambda: tab.shows(WARNING))
    assert time.monotonic() - pressed >= 5, "the warning came early"
