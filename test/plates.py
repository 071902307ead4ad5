#!/usr/bin/env python3
"""Checks every circle that the built program saves against a model that's written from the spec."""
import math
import multiprocessing
import os
import random
import subprocess
import xml.etree.ElementTree as xml

from model import INKS, covered_share

NO_GAIN = [(0, 0), (100, 100)]
PRESS = [(0, 0), (10, 19), (50, 71), (80, 94), (100, 100)]

# These come from README.md. A job passes only the options that it changes.
DEFAULTS = {
    "dpi": 300, "ruling": 45, "gray-replacement": 1, "min-dot": 0, "max-dot": 100,
    "cyan-angle": 15, "magenta-angle": 75, "yellow-angle": 0, "black-angle": 45,
}


def separate(pixel, gray_replacement):
    c, m, y = (1 - sample / 255 for sample in pixel)
    k = min(c, m, y) * gray_replacement
    return {"cyan": c - k, "magenta": m - k, "yellow": y - k, "black": k}


def compensate(value, curve):
    for (plate0, paper0), (plate1, paper1) in zip(curve, curve[1:]):
        if value * 100 <= paper1:
            return (plate0 + (plate1 - plate0) * (value * 100 - paper0) / (paper1 - paper0)) / 100


def hold_to_limits(dot, options):
    smallest, largest = options["min-dot"] / 100, options["max-dot"] / 100
    if dot < smallest / 2:
        return 0
    if dot < smallest:
        return smallest
    return largest if dot > largest else dot


def check_plate(ink, width, height, raster, options, curve):
    elements = xml.iterparse(f"out/{ink}.svg", events=["start"])
    _, svg = next(elements)
    assert svg.get("viewBox") == f"0 0 {width} {height}"
    assert abs(float(svg.get("width").removesuffix("in")) - width / options["dpi"]) < 1e-6
    assert abs(float(svg.get("height").removesuffix("in")) - height / options["dpi"]) < 1e-6

    pitch = options["dpi"] / options["ruling"]
    angle = math.radians(options[f"{ink}-angle"])
    cos, sin = math.cos(angle), math.sin(angle)
    middle_x, middle_y = width // 2 + 0.5, height // 2 + 0.5
    radii = {}
    for _, circle in elements:
        if circle.tag != "{http://www.w3.org/2000/svg}circle":
            continue
        x = (float(circle.get("cx")) - middle_x) / pitch
        y = (float(circle.get("cy")) - middle_y) / pitch
        i, j = x * cos - y * sin, x * sin + y * cos
        cell = round(i), round(j)
        assert math.dist((i, j), cell) < 2e-4, f"{ink}: a dot is off the grid, near {cell}"
        assert cell not in radii, f"{ink}: cell {cell} has two dots"
        radii[cell] = float(circle.get("r")) / pitch
        circle.clear()  # A poster's circles would take gigabytes.

    # No pixel is farther than this from the middle, in cells.
    reach = math.ceil(math.hypot(middle_x, middle_y) / pitch)
    for i in range(-reach, reach + 1):
        for j in range(-reach, reach + 1):
            x = middle_x + pitch * (i * cos + j * sin)
            y = middle_y + pitch * (j * cos - i * sin)
            if 0 <= x < width and 0 <= y < height:
                at = 3 * (int(y) * width + int(x))
                value = separate(raster[at:at + 3], options["gray-replacement"])[ink]
                wanted = 1 if value == 1 else hold_to_limits(compensate(value, curve), options)
                found = covered_share(radii.pop((i, j), 0))
                # A coverage is rounded to 0.01% twice, and a radius to 0.0001 of a cell.
                assert abs(found - wanted) < 7e-4, f"{ink}: cell {i, j} has {found}, not {wanted}"

    assert not radii, f"{ink}: these cells are off the image: {list(radii)}"


def check_job(width, height, options, curve=NO_GAIN):
    print(f"{width} by {height} pixels, with {options}", flush=True)

    # In noise, a cell that samples the wrong pixel gets the wrong dot.
    raster = random.Random(1).randbytes(3 * width * height)
    with open("in.ppm", "wb") as image:
        image.write(b"P6 %d %d 255\n" % (width, height) + raster)

    command = [os.environ["PROGRAM"], "--out", "out", "in.ppm"]
    if curve != NO_GAIN:
        with open("press.txt", "w") as press:
            press.writelines(f"{plate} {paper}\n" for plate, paper in curve)
        command += ["--dot-gain", "press.txt"]
    subprocess.run(command + [f"--{name}={value}" for name, value in options.items()], check=True)

    # A poster's plate takes ten seconds to check, so each has its own process.
    job = width, height, raster, DEFAULTS | options, curve
    fork = multiprocessing.get_context("fork")
    checks = [fork.Process(target=check_plate, args=(ink, *job)) for ink in INKS]
    for check in checks:
        check.start()
    for check in checks:
        check.join()
    assert all(check.exitcode == 0 for check in checks)


angles = {"cyan-angle": 15, "magenta-angle": 75, "yellow-angle": -7.5, "black-angle": 135}
check_job(157, 211, {"dpi": 150, "ruling": 47, "gray-replacement": 0.65} | angles, PRESS)

# Cells that are a third of a pixel, and cells that are 86 pixels.
check_job(61, 40, {"dpi": 31, "ruling": 97, "gray-replacement": 0.3}, PRESS)
check_job(3001, 2000, {"dpi": 600, "ruling": 7, "gray-replacement": 0} | angles)

# Dot limits. The model doesn't round, so no ink here gets a dot within 0.01% of half a minimum.
check_job(157, 211, {"dpi": 50, "min-dot": 6, "max-dot": 85})
check_job(157, 211, {"dpi": 50, "gray-replacement": 0, "min-dot": 7.25, "max-dot": 72.5}, PRESS)
check_job(157, 211, {"dpi": 50, "gray-replacement": 0, "min-dot": 50, "max-dot": 50}, PRESS)

# An 18 by 24 inch poster, with no options at all.
check_job(5400, 7200, {})
