"""What the page says and does while its sound is starting."""
import time

from .browser import wait_for
from .sound import is_pair

WARNING = "The sound couldn't start."
READY = "Ready when you are."
QUESTION = "Did it go up or down?"


def press_up(tab):
    for kind in ["keyDown", "keyUp"]:
        tab.call("Input.dispatchKeyEvent", type=kind, key="ArrowUp", code="ArrowUp")


def expect_first_pair(tab):
    """Both of its notes sound, and it can then be answered."""
    wait_for("the question", lambda: tab.shows(QUESTION))
    assert is_pair(tab.ask("tap.blocks.flat()"), tab.ask("tap.context.sampleRate"))
    assert not tab.shows(WARNING)
    press_up(tab)
    wait_for("the next pair", lambda: tab.shows("Pair 2 of 12"))


def expect_warning_after_five_seconds(tab, button):
    pressed = time.monotonic()
    tab.click(button)
    wait_for("the warning", lambda: tab.shows(WARNING))
    assert time.monotonic() - pressed >= 5, "the warning came early"
