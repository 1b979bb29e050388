#!/usr/bin/env python3
"""Runs the built program on joined inputs of millions of lines.

Each has to give the same files and summary as the input that lists its objects once.
"""
import os
import pathlib
import subprocess

import archives

# Each run takes a second or two. Searching an object's needs for each of its lines takes minutes.
TIME_LIMIT = 60

archive = archives.make("sites", 1_000_000, 500)
index = archive.add(range(len(archive.sizes)))
archive.order.append(index)
names = [archives.name(at) for at in range(len(archive.sizes))]


def line(at, needs):
    return " ".join([names[at], str(archive.sizes[at]), *(names[need] for need in needs)]) + "\n"


def crawl(order, part):
    return "".join(line(at, part(archive.needs[at])) for at in order)


def run(objects, out):
    pathlib.Path("objects").write_text(objects)
    command = [os.environ["PROGRAM"], "objects", "captures", "-b", "200MB", "--mirror", "mirror"]
    return subprocess.run([*command, "-o", out], capture_output=True, text=True, timeout=TIME_LIMIT)


def answer(objects, out):
    result = run(objects, out)
    assert result.returncode == 0, result.stderr
    return result.stdout, {path.name: path.read_bytes() for path in pathlib.Path(out).iterdir()}


# The last capture needs every object, so its cost shows if the index loses a need.
with open("captures", "a") as captures:
    print("everything", names[index], file=captures)

pathlib.Path("mirror").write_text(crawl(archive.order[::3], lambda needs: []))
once = crawl(archive.order, lambda needs: needs)
expected = answer(once, "once")
assert len(expected[1]) == 6 and all(expected[1].values())

assert answer(once * 3, "thrice") == expected

halves = crawl(archive.order, lambda needs: needs[::2])
halves += crawl(archive.order[::-1], lambda needs: needs[1::2])
assert answer(halves, "halves") == expected

# The index has a line for each of its needs.
scattered = crawl(archive.order[:-1], lambda needs: needs)
scattered += "".join(line(index, [need]) for need in archive.needs[index])
assert answer(scattered, "scattered") == expected

# The plain reader finds these mistakes, after it has read all of the repeats.
for last_line, message in [
    (f"{names[7]} 2000", f"there's already an object with this name and a different size: {names[7]}"),
    (f"{names[7]} {archive.sizes[7]} gone", "there's no object with this name: gone"),
]:
    result = run(f"{scattered}{last_line}\n", "refused")
    line_number = scattered.count("\n") + 1
    assert result.returncode == 1 and not result.stdout and not os.path.exists("refused"), result
    assert result.stderr == f"rankmark: objects: line {line_number}: {message}\n", result.stderr
