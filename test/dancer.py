"""A simulated dancer on a mat of 64 by 64 cells of 20 mm, which is read 100 times a second."""
import random
from collections import namedtuple

SIDE = 64
MAT = (SIDE, SIDE, 20, 12)

Strike = namedtuple("Strike", "start length foot column row peak")

# One second of dancing, led by the right foot. The next second is its mirror image.
FIGURE = [
    Strike(100, 50, "right", 36, 23, 700),  # Brush out
    Strike(220, 50, "right", 35, 28, 650),  # and back,
    Strike(400, 330, "left", 28, 36, 1100),  # hop,
    Strike(620, 700, "right", 35, 36, 900),  # and step.
]
MARK = ["--at", "0", "--left", "28,36", "--right", "35,36", "--span-mm", "80"]


def dance(seconds):
    """The dancer steps onto the left foot, and dances from 1 s on."""
    strikes = [Strike(620, 700, "left", 28, 36, 900)]
    for second in range(1, seconds + 1):
        for strike in FIGURE:
            if second % 2 == 0:
                foot = "left" if strike.foot == "right" else "right"
                strike = strike._replace(foot=foot, column=SIDE - 1 - strike.column)
            strikes.append(strike._replace(start=1000 * second + strike.start))
    return strikes


def flawed_reel():
    """samples/reel.mat: a step from 1 s to 4 s, and a repeat that has three faults."""
    faults = {5220: {"start": 5280}, 6400: {"peak": 600}}
    return [s._replace(**faults.get(s.start, {})) for s in dance(6) if s.start != 4220]


def moments(strikes, end, seed=1):
    """The pressures under these strikes, with a little noise, as matfile.write takes them."""
    rng = random.Random(seed)
    waiting, down = sorted(strikes, reverse=True), []
    for time in range(0, end + 1, 10):
        while waiting and waiting[-1].start <= time:
            down.append(waiting.pop())
        down = [strike for strike in down if time < strike.start + strike.length]
        pressures = {rng.randrange(SIDE * SIDE): rng.randint(1, MAT[3])}
        for start, _, _, column, row, peak in down:
            # The pressure peaks 10 ms after the landing, and then settles.
            level = peak * {0: 0.5, 10: 1}.get(time - start, 0.6)
            for down_by in range(-2, 3):
                for across in range(-2, 3):
                    share = 1 - (down_by**2 + across**2) / 5
                    if share > 0:
                        number = (row + down_by) * SIDE + column + across
                        pressures[number] = round(level * share * rng.uniform(0.97, 1.03))
        yield time, pressures
