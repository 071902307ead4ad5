#!/usr/bin/env python3
"""Checks every circle that the built program saves against a model that's written from the spec."""
import math
import os
import random
import subprocess
import xml.etree.ElementTree as xml

WIDTH, HEIGHT, DPI, RULING, GRAY_REPLACEMENT = 157, 211, 150, 47, 0.65
ANGLES = {"cyan": 15, "magenta": 75, "yellow": -7.5, "black": 135}
CURVE = [(0, 0), (10, 19), (50, 71), (80, 94), (100, 100)]
PITCH = DPI / RULING


def separate(pixel):
    c, m, y = (1 - sample / 255 for sample in pixel)
    k = min(c, m, y) * GRAY_REPLACEMENT
    return {"cyan": c - k, "magenta": m - k, "yellow": y - k, "black": k}


def compensate(value):
    for (plate0, paper0), (plate1, paper1) in zip(CURVE, CURVE[1:]):
        if value * 100 <= paper1:
            return (plate0 + (plate1 - plate0) * (value * 100 - paper0) / (paper1 - paper0)) / 100


def covered_share(r):
    """The area of a unit cell within r of its center: eight triangles and the sectors between."""
    if r >= math.sqrt(0.5):
        return 1
    angle = math.acos(0.5 / r) if r > 0.5 else 0
    return math.tan(angle) + r * r * (math.pi - 4 * angle)


def check_plate(ink, pixels):
    page = xml.parse(f"out/{ink}.svg").getroot()
    assert page.get("viewBox") == f"0 0 {WIDTH} {HEIGHT}"
    assert abs(float(page.get("width").removesuffix("in")) - WIDTH / DPI) < 1e-6
    assert abs(float(page.get("height").removesuffix("in")) - HEIGHT / DPI) < 1e-6

    cos, sin = math.cos(math.radians(ANGLES[ink])), math.sin(math.radians(ANGLES[ink]))
    middle_x, middle_y = WIDTH // 2 + 0.5, HEIGHT // 2 + 0.5
    radii = {}
    for circle in page.iter("{http://www.w3.org/2000/svg}circle"):
        x = (float(circle.get("cx")) - middle_x) / PITCH
        y = (float(circle.get("cy")) - middle_y) / PITCH
        i, j = x * cos - y * sin, x * sin + y * cos
        cell = round(i), round(j)
        assert math.dist((i, j), cell) < 2e-4, f"{ink}: a dot is off the grid, near {cell}"
        assert cell not in radii, f"{ink}: cell {cell} has two dots"
        radii[cell] = float(circle.get("r")) / PITCH

    for i in range(-60, 61):
        for j in range(-60, 61):
            x = middle_x + PITCH * (i * cos + j * sin)
            y = middle_y + PITCH * (j * cos - i * sin)
            if 0 <= x < WIDTH and 0 <= y < HEIGHT:
                wanted = compensate(separate(pixels[int(y) * WIDTH + int(x)])[ink])
                found = covered_share(radii.pop((i, j), 0))
                # A coverage is rounded to 0.01% twice, and a radius to 0.0001 of a cell.
                assert abs(found - wanted) < 7e-4, f"{ink}: cell {i, j} has {found}, not {wanted}"

    assert not radii, f"{ink}: these cells are off the image: {list(radii)}"


# In noise, a cell that samples the wrong pixel gets the wrong dot.
rng = random.Random(1)
pixels = [rng.randbytes(3) for _ in range(WIDTH * HEIGHT)]
with open("in.ppm", "wb") as image:
    image.write(b"P6 %d %d 255\n" % (WIDTH, HEIGHT) + b"".join(pixels))
with open("press.txt", "w") as press:
    press.writelines(f"{plate} {paper}\n" for plate, paper in CURVE)

options = {"dpi": DPI, "ruling": RULING, "gray-replacement": GRAY_REPLACEMENT}
options |= {f"{ink}-angle": angle for ink, angle in ANGLES.items()}
command = [os.environ["PROGRAM"], "--dot-gain", "press.txt", "--out", "out", "in.ppm"]
subprocess.run(command + [f"--{name}={value}" for name, value in options.items()], check=True)

for ink in ANGLES:
    check_plate(ink, pixels)
