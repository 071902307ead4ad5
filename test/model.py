"""What the models in plates.py and films.py share. It takes nothing from the program."""
import math

INKS = ["cyan", "magenta", "yellow", "black"]


def covered_share(r):
    """The area of a unit cell within r of its center: eight triangles and the sectors between."""
    if r >= math.sqrt(0.5):
        return 1
    angle = math.acos(0.5 / r) if r > 0.5 else 0
    return math.tan(angle) + r * r * (math.pi - 4 * angle)
