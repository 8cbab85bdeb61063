"""What the page says and does while its sound is starting."""
import time

from .browser import wait_for
from .sound import is_pair

WARNING = "The sound couldn't start."
READY = "Ready when you are."
QUESTION = "Did it go up or down?"


def press_up(tab):
    for kind in ["keyDown", "keyUp"]:
        tab.call("Input.dispatchKeyEvent", type=kind, key="ArrowUp", code="ArrowUp")


def hear_pair(tab):
    """A machine that stalls loses samples. Then, and only then, this plays the pair again."""
    lags = []

    def is_over():
        if tab.ask("tap.context?.state") == "running":
            lags.append(tab.ask("performance.now() / 1000 - tap.context.currentTime"))
        return tab.shows(QUESTION) and tab.ask("tap.blocks.at(-1)?.every(it => it * it < 1e-6)")

    wait_for("the question", is_over)
    if is_pair(tab.ask("tap.blocks.flat()"), tab.ask("tap.context.sampleRate")):
        return True
    assert lags and max(lags) - min(lags) > 0.1, "the pair's notes didn't sound"
    tab.ask("tap.blocks = []")
    tab.click("Hear it again")
    wait_for("the pause", lambda: not tab.shows(QUESTION))


def expect_first_pair(tab):
    """Both of its notes sound, and it can then be answered."""
    wait_for("a pair that's heard whole", lambda: hear_pair(tab))
    assert not tab.shows(WARNING), "the warning outlasted the silence"
    press_up(tab)
    wait_for("the next pair", lambda: tab.shows("Pair 2 of 12"))


def expect_warning_after_five_seconds(tab, button):
    pressed = time.monotonic()
    tab.click(button)
    wait_for("the warning", lambda: tab.shows(WARNING))
    assert time.monotonic() - pressed >= 5, "the warning came early"
