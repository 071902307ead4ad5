#!/usr/bin/env python3
"""Measures saved films against a model of README.md's "Marks and sheets" section."""
import math
import os
import random
import re
import subprocess
import xml.etree.ElementTree as xml
from fractions import Fraction
from pathlib import Path

from model import INKS, covered_share

TINTS = [0.05, 0.1, 0.25, 0.5, 0.75, 0.9, 0.95, 1]


def near(found, wanted):
    return all(abs(a - b) < 1e-9 for a, b in zip(found, wanted, strict=True))


def read_film(path):
    """Returns the film's size, and each shape with the box that cuts it. All are in inches."""
    svg = xml.parse(path).getroot()
    size = [float(svg.get(side).removesuffix("in")) for side in ["width", "height"]]
    view = [float(number) for number in svg.get("viewBox").split()]
    unit = size[0] / view[2]
    assert near([number * unit for number in view], [0, 0] + size)
    shapes, clips = [], {}

    def walk(node, x, y, unit, clip):
        for name, values in re.findall(r"(\w+)\((.*?)\)", node.get("transform", "")):
            if name == "scale":
                unit *= float(values)
            else:
                assert name == "translate"
                across, down = map(float, values.split())
                x, y = x + across * unit, y + down * unit

        def length(name, of=node):
            return float(of.get(name, 0)) * unit

        def box(rect):
            left, top = x + length("x", rect), y + length("y", rect)
            return left, top, left + length("width", rect), top + length("height", rect)

        tag = node.tag.split("}")[1]
        if tag == "clipPath":
            clips[f"url(#{node.get('id')})"] = box(node[0])
        elif tag == "rect":
            shapes.append(("line", clip, box(node)))
        elif tag == "circle" and node.get("fill") == "none":
            ring = x + length("cx"), y + length("cy"), length("r"), length("stroke-width")
            shapes.append(("ring", clip, ring))
        elif tag == "circle":
            shapes.append(("dot", clip, (x + length("cx"), y + length("cy"), length("r"))))
        elif tag == "text":
            assert node.get("text-anchor") == "middle"
            shapes.append((node.text, clip, (x + length("x"), y + length("y"), length("font-size"))))
        else:
            assert tag in ["svg", "g", "title"]
            for child in node:
                walk(child, x, y, unit, clips[node.get("clip-path")] if node.get("clip-path") else clip)

    walk(svg, 0, 0, unit, None)
    return size, shapes


def take(shapes, kind, clip=None):
    """Removes the shapes of this kind that this box cuts, and returns their numbers."""
    cuts = {cut for _, cut, _ in shapes if cut == clip or cut and clip and near(cut, clip)}
    taken = [numbers for name, cut, numbers in shapes if name == kind and cut in cuts]
    shapes[:] = [shape for shape in shapes if not (shape[0] == kind and shape[1] in cuts)]
    return taken


def check_shared_marks(lines, rings, left, top, right, bottom):
    x, y, half = (left + right) / 2, (top + bottom) / 2, 0.015 / 2
    targets = [(x, top - 0.55), (x, bottom + 0.55), (left - 0.55, y), (right + 0.55, y)]
    level = [(x - 0.2, x + 0.2, y) for x, y in targets]
    upright = [(y - 0.2, y + 0.2, x) for x, y in targets]
    for edge in top, bottom:
        level += [(left - 0.3, left - 0.1, edge), (right + 0.1, right + 0.3, edge)]
    for edge in left, right:
        upright += [(top - 0.3, top - 0.1, edge), (bottom + 0.1, bottom + 0.3, edge)]

    wanted = [(a, y - half, b, y + half) for a, b, y in level]
    wanted += [(x - half, a, x + half, b) for a, b, x in upright]
    assert len(lines) == 16 and all(any(near(line, each) for line in lines) for each in wanted)
    assert len(rings) == 4 and all(any(near(ring, (*at, 0.125, 0.015)) for ring in rings) for at in targets)


def check_square(dots, box, tint, ruling, angle):
    """The dots are the tint's size and on one grid, and none that would reach the box is missing."""
    cos, sin = math.cos(math.radians(angle)), math.sin(math.radians(angle))
    x0, y0, radius = dots[len(dots) // 2]
    cells = set()
    for x, y, r in dots:
        assert abs(covered_share(r * ruling) - tint) < 5e-4
        i, j = ruling * ((x - x0) * cos - (y - y0) * sin), ruling * ((x - x0) * sin + (y - y0) * cos)
        assert math.dist((i, j), (round(i), round(j))) < 4e-4
        cells.add((round(i), round(j)))
    assert len(cells) == len(dots)

    reach = math.ceil(0.36 * ruling) + 4
    for i in range(-reach, reach + 1):
        for j in range(-reach, reach + 1):
            x, y = x0 + (i * cos + j * sin) / ruling, y0 + (j * cos - i * sin) / ruling
            gap = math.hypot(max(box[0] - x, 0, x - box[2]), max(box[1] - y, 0, y - box[3]))
            assert gap > radius or (i, j) in cells


def check_own_marks(shapes, ink, ruling, angle, middle, top, bottom):
    left = middle - 2.5 if ink in ["cyan", "yellow"] else middle + 0.5
    strip_top, label_top = (top - 0.8, top - 0.5) if ink in INKS[:2] else (bottom + 0.55, bottom + 0.35)
    for index, tint in enumerate(TINTS):
        box = left + index / 4, strip_top, left + (index + 1) / 4, strip_top + 0.25
        check_square(take(shapes, "dot", box), box, tint, ruling, angle)

    words = f"{ink} {round(ruling, 2):g} lpi {round(angle, 2):g} deg"
    [(x, baseline, size)] = take(shapes, words)
    half_width = 0.62 * size * len(words) / 2
    assert left <= x - half_width and x + half_width <= left + 2
    assert label_top <= baseline - 0.9 * size and baseline + 0.3 * size <= label_top + 0.15


def shown(size):
    return "x".join(f"{math.ceil(side * 1000) / 1000:.3f}".rstrip("0").rstrip(".") for side in size)


def check_job(width, height, dpi, ruling, has_marks, spare, limits=()):
    """`spare` is how much larger the sheet is than it has to be, or None for no sheet."""
    image = [Fraction(width) / Fraction(dpi), Fraction(height) / Fraction(dpi)]
    needed = [max(image[0] + 2, 6), image[1] + 2] if has_marks else image
    film, options = needed, ["--marks"] * has_marks
    if spare is not None:
        film = [max(Fraction(math.ceil(side * 1000) + more, 1000), 1) for side, more in zip(needed, spare)]
        options += ["--sheet", shown(film)]

    angles = {ink: rng.choice([0, 45, rng.uniform(-400, 400)]) for ink in INKS}
    print(width, height, dpi, ruling, options, angles, flush=True)
    Path("in.ppm").write_bytes(b"P6 %d %d 255\n" % (width, height) + rng.randbytes(3 * width * height))
    command = [os.environ["PROGRAM"], "in.ppm", f"--dpi={dpi}", f"--ruling={ruling}", "--dot-gain=press.txt"]
    command += [f"--{ink}-angle={angle}" for ink, angle in angles.items()]
    command += limits
    run = subprocess.run(command + ["-o", "out"] + options, capture_output=True, text=True)
    if film[0] < needed[0] or film[1] < needed[1]:
        assert run.returncode == 2 and "too small" in run.stderr and f" {shown(needed)} " in run.stderr
        assert run.stdout == ""
        return

    assert (run.returncode, run.stdout) == (0, f"film {shown(film)} in, image {shown(image)} in\n")
    assert subprocess.check_output(command + ["-o", "plain"]) == b""
    assert Path("out/preview.ppm").read_bytes() == Path("plain/preview.ppm").read_bytes()

    left, top = float(film[0] - image[0]) / 2, float(film[1] - image[1]) / 2
    right, bottom = left + float(image[0]), top + float(image[1])
    registered = []
    for ink in INKS:
        size, shapes = read_film(f"out/{ink}.svg")
        assert near(size, film)

        plain = xml.parse(f"plain/{ink}.svg").findall(".//{*}circle")
        for (x, y, r), dot in zip(take(shapes, "dot", (left, top, right, bottom)), plain, strict=True):
            assert near((x - left, y - top, r), [float(dot.get(name)) / dpi for name in ["cx", "cy", "r"]])

        lines, rings = take(shapes, "line"), take(shapes, "ring")
        registered.append((size, lines, rings))
        if has_marks:
            check_shared_marks(lines, rings, left, top, right, bottom)
            check_own_marks(shapes, ink, ruling, angles[ink], size[0] / 2, top, bottom)
        else:
            assert not lines and not rings
        assert not shapes, f"{ink} has more on it: {shapes[:3]}"

    assert all(each == registered[0] for each in registered)


rng = random.Random(1)
Path("press.txt").write_text("25 38\n50 68\n75 88\n")

# The finest and coarsest rulings, the smallest image, and the largest sheet.
check_job(3, 2, 300, 300, True, None)
check_job(50, 3, 0.25, 0.01, True, None)
check_job(1, 1, 100_000, 45, True, (0, 0))
check_job(198, 198, 1, 0.5, True, (0, 0))

for _ in range(60):
    spare = rng.choice([None, (0, 0), (-1, 0), (0, -1), (rng.randrange(9000), rng.randrange(9000))])
    dpi, ruling = rng.choice([7, 9, 30, 72.27, 1000]), rng.choice([2, 12.5, 20, 33.333])
    check_job(rng.randint(1, 50), rng.randint(1, 20), dpi, ruling, spare is None or rng.random() < 0.5, spare)

# Every square but one is outside these limits, and has to keep its tint.
check_job(30, 20, 10, 20, True, (500, 500), ["--min-dot=30", "--max-dot=60"])
