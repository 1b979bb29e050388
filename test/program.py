"""Runs the built program for the scripts in this folder, and reads what it writes."""
import os
import pathlib
import subprocess

# Each run takes a second or two. One that retraces a shared part for each capture, or searches an
# object's needs for each of its lines, takes minutes.
TIME_LIMIT = 60


def attempt(budget, out, *options, objects="objects", captures="captures", stdin=b"", limit=TIME_LIMIT):
    command = [os.environ["PROGRAM"], objects, captures, "-b", str(budget), "-o", out, *options]
    return subprocess.run(command, input=stdin, capture_output=True, timeout=limit)


def run(budget, out, *options, **settings):
    """The run has to succeed. Returns its summary."""
    result = attempt(budget, out, *options, **settings)
    assert result.returncode == 0, result.stderr
    return result.stdout


def mistake(budget, *options, **settings):
    """The run has to refuse an input and write nothing. Returns its message."""
    result = attempt(budget, "refused", *options, **settings)
    assert result.returncode == 1 and not result.stdout and not os.path.exists("refused"), result
    return result.stderr


def files_in(folder):
    return {path.name: path.read_bytes() for path in pathlib.Path(folder).iterdir()}
