#!/usr/bin/env python3
"""Runs the built program on joined inputs of millions of lines.

Each has to give the same files and summary as the input that lists its objects once.
"""
import pathlib

import archives
import program

BUDGET = "200MB"

archive = archives.make("sites", 1_000_000, 500)
index = archive.add(range(len(archive.sizes)))
archive.order.append(index)
names = [archives.name(at) for at in range(len(archive.sizes))]


def line(at, needs):
    return " ".join([names[at], str(archive.sizes[at]), *(names[need] for need in needs)]) + "\n"


def crawl(order, part):
    return "".join(line(at, part(archive.needs[at])) for at in order)


def answer(objects, out):
    pathlib.Path("objects").write_text(objects)
    return program.run(BUDGET, out, "--mirror", "mirror"), program.files_in(out)


# The last capture needs every object, so its cost shows if the index loses a need.
with open("captures", "a") as captures:
    print("everything", names[index], file=captures)

pathlib.Path("mirror").write_text(crawl(archive.order[::3], lambda needs: []))
once = crawl(archive.order, lambda needs: needs)
expected = answer(once, "once")
assert len(expected[1]) == 6 and all(expected[1].values())

assert answer(once * 3, "thrice") == expected

halves = crawl(archive.order, lambda needs: needs[::2])
halves += crawl(archive.order[::-1], lambda needs: needs[1::2])
assert answer(halves, "halves") == expected

# The index has a line for each of its needs.
scattered = crawl(archive.order[:-1], lambda needs: needs)
scattered += "".join(line(index, [need]) for need in archive.needs[index])
assert answer(scattered, "scattered") == expected

# The plain reader finds these mistakes, after it has read all of the repeats.
for last_line, message in [
    (f"{names[7]} 2000", f"there's already an object with this name and a different size: {names[7]}"),
    (f"{names[7]} {archive.sizes[7]} gone", "there's no object with this name: gone"),
]:
    pathlib.Path("objects").write_text(f"{scattered}{last_line}\n")
    line_number = scattered.count("\n") + 1
    given = program.mistake(BUDGET, "--mirror", "mirror")
    assert given == f"rankmark: objects: line {line_number}: {message}\n".encode(), given
