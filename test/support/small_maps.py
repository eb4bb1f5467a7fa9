"""Reads a morning's small map from its pixels, as an eye would."""
import collections

SQUARE_SIZE = 30

# A color that covers less of a square than this could just be the edge between two others.
LEAST_SHARE = 0.04


def name_of(red, green, blue):
    if green > red + 60:
        return "green"
    if min(red, green, blue) > 215:
        return "snow"
    if 130 < red < 200 and red > blue + 50:
        return "earth"
    if 100 < red < 180 and abs(blue - red) < 6:
        return "stone"
    return None


def colors_on(tab, day):
    """The names of the colors that can be seen on each square, by the square's name."""
    counts = collections.defaultdict(collections.Counter)
    rows = tab.pixels(f".morning:nth-child({day}) svg", 7 * SQUARE_SIZE, 6 * SQUARE_SIZE)
    for y, row in enumerate(rows):
        for x, color in enumerate(row):
            counts[f"{'abcdefg'[x // SQUARE_SIZE]}{6 - y // SQUARE_SIZE}"][name_of(*color)] += 1
    return {
        square: {name for name, count in seen.items() if name and count > LEAST_SHARE * SQUARE_SIZE**2}
        for square, seen in counts.items()
    }
