#!/usr/bin/env python3
"""Moves folders and links under the built program, on a real disk."""
import contextlib
import os
import signal
import subprocess
import tempfile
import time
from pathlib import Path

SLOW_JOB = "a.ppm --dpi 0.05 --ruling 45 --gray-replacement 0.5"
QUICK_JOB = "a.ppm --dpi 1 --ruling 20"
NAMES = ["black.svg", "cyan.svg", "magenta.svg", "preview.ppm", "yellow.svg"]


def start(job, folder):
    command = [os.environ["PROGRAM"], *job.split(), "--out", folder]
    return subprocess.Popen(command, stderr=subprocess.PIPE, text=True)


def files(folder):
    return {path.name: path.read_bytes() for path in Path(folder).iterdir()}


def save(job, folder):
    assert start(job, folder).wait() == 0
    return files(folder)


def wait_until(condition, run):
    while not condition():
        assert run.poll() is None, "the run ended too soon"
        time.sleep(0.002)


@contextlib.contextmanager
def slow_job_half_saved(folder):
    """Holds the slow job still once it has saved cyan, and then lets it finish."""
    run = start(SLOW_JOB, folder)
    wait_until(Path(folder, "cyan.svg").exists, run)
    run.send_signal(signal.SIGSTOP)
    try:
        assert not Path(folder, "preview.ppm").exists(), "the job is too quick to catch"
        yield
    finally:
        run.send_signal(signal.SIGCONT)
        run.wait()

    assert run.returncode == 0, run.stderr.read()


def assert_has_slow_job(folder):
    assert sorted(os.listdir(folder)) == NAMES
    for plate in Path(folder).glob("*.svg"):
        with plate.open() as text:
            assert "45 lines per inch" in text.read(1000), plate


def a_folder_is_set_aside_for_a_second_job():
    with slow_job_half_saved("job"):
        os.rename("job", "old")
        second = save(QUICK_JOB, "job")

    assert files("job") == second, "the second job was changed"
    assert_has_slow_job("old")


def a_link_is_pointed_at_a_finished_job():
    finished = save(QUICK_JOB, "done")
    os.mkdir("job")
    os.symlink("job", "current")
    with slow_job_half_saved("current"):
        os.remove("current")
        os.symlink("done", "current")

    assert files("done") == finished, "the finished job was changed"
    assert_has_slow_job("job")


top = os.getcwd()
for case in [
    a_folder_is_set_aside_for_a_second_job,
    a_link_is_pointed_at_a_finished_job,
]:
    with tempfile.TemporaryDirectory(dir=top) as scratch:
        os.chdir(scratch)
        Path("a.ppm").write_text("P3 1 1 255  60 90 120\n")
        case()
        os.chdir(top)
