"""Measures the samples that reach a tab's loudspeaker."""
import cmath
import math

from .browser import wait_for

NOTES = ["C", "C♯", "D", "D♯", "E", "F", "F♯", "G", "G♯", "A", "A♯", "B"]
VOLUME = 0.33
WINDOW_SECONDS = 0.3


def tones(note):
    """A note's nine frequencies and amplitudes, under a quadratic B-spline from C0 to C9."""
    for semitones in range(NOTES.index(note), 108, 12):
        off_center = abs(semitones - 54) / 36
        bell = 0.75 - off_center**2 if off_center < 0.5 else (1.5 - off_center) ** 2 / 2
        yield 440 * 2 ** ((semitones - 57) / 12), VOLUME * bell / 3


def is_chord(samples, rate, notes):
    """Whether the samples have just these notes' tones, at their levels."""
    size = len(samples)
    tapered = [it * (1 - math.cos(math.tau * i / size)) for i, it in enumerate(samples)]
    wanted = [tone for note in notes for tone in tones(note)]
    for hertz, level in wanted:
        turn = -1j * math.tau * hertz / rate
        heard = 2 * abs(sum(it * cmath.exp(turn * i) for i, it in enumerate(tapered))) / size
        if abs(heard - level) > 0.002:
            return False

    # The taper raises the power by half.
    power = sum(it * it for it in tapered) / size / 1.5
    return math.isclose(power, sum(level * level / 2 for _, level in wanted), rel_tol=0.02)


def is_pair(samples, rate):
    """Whether the samples have two notes in turn, half an octave apart."""
    loud = [i for i, sample in enumerate(samples) if abs(sample) > 0.05]
    size, fade = int(WINDOW_SECONDS * rate), int(0.08 * rate)
    if not loud or loud[-1] - loud[0] < 2 * (size + fade):
        return False
    first, second = samples[loud[0] + fade :][:size], samples[: loud[-1] - fade][-size:]
    return any(
        is_chord(first, rate, [note]) and is_chord(second, rate, [NOTES[i - 6]])
        for i, note in enumerate(NOTES)
    )


def record(tab, seconds):
    """The next samples that the loudspeaker gets, and their rate."""
    rate = wait_for("a sound to be connected", lambda: tab.ask("tap.context?.sampleRate"))
    tab.ask("tap.blocks = []")
    wait_for("samples", lambda: tab.ask("tap.blocks.length") * 128 >= seconds * rate)
    return tab.ask("tap.blocks.flat()")[: int(seconds * rate)], rate


def expect_sound(tab, *notes):
    name = " and ".join(notes) or "silence"
    wait_for(name, lambda: is_chord(*record(tab, WINDOW_SECONDS), notes))
