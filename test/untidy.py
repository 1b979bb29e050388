#!/usr/bin/env python3
"""Runs the built program on a large, untidy archive, and compares every byte of its lists.

The tests in src/ shrink the pieces and pages to reach their edges. This leaves them at full size.
"""
import collections
import pathlib
import random

import program

OBJECT_COUNT, CAPTURE_COUNT, BUDGET = 300_000, 100_000, 10**13
LETTERS = bytes(byte for byte in range(256) if byte not in b" \t\n\r\f#")
MARK = b"\xef\xbb\xbf"
rng = random.Random(1)


def make_names(count):
    """The first half are as short as can be, to crowd their pages. A few outgrow a piece."""
    names = []
    for at in range(count):
        short = bytes(LETTERS[at // len(LETTERS) ** place % len(LETTERS)] for place in range(3))
        width = rng.choice([0, 5, 13, 29, 61, 93, 251]) + rng.randrange(3) if at > count // 2 else 0
        width = 600_000 if at % 80_000 == 79_999 else width
        cut = rng.randint(0, width)
        names.append(b"x" * cut + short + b"#" * (width - cut))
    return names


def any_size():
    if rng.random() < 0.01:
        return rng.choice([2**32 - 2, 2**32 - 1, 2**32])
    return rng.randrange(10 ** rng.randint(1, 9))


def lay_out(records):
    lines = [
        MARK * rng.choice([0, 0, 0, 0, 1, 2])
        + rng.choice([b"", b"", b"", b" ", b"\n", b"\r\n\t", b"# a 1\n", b"###\r\n"])
        + rng.choice([b" ", b" ", b"\t", b" \f "]).join(words)
        + rng.choice([b"\n", b"\n", b"\r\n", b" \n"])
        for words in records
    ]
    return MARK + b"".join(lines) + MARK


def expected_lists():
    lists, kept, room = collections.defaultdict(list), set(), BUDGET
    for rank, (name, pending) in enumerate(zip(capture_names, map(list, roots)), 1):
        added = set()
        while pending:
            at = pending.pop()
            if at not in kept and at not in added:
                added.add(at)
                pending += needs[at]
        cost = sum(sizes[at] for at in added)
        row = b"%b\t%d\t%d\t%d\n" % (name, rank, cost, room)
        lists["keep-captures.tsv" if cost <= room else "evict-captures.tsv"].append(row)
        if cost <= room:
            kept |= added
            room -= cost
    for at, name in enumerate(names):
        row = b"%b\t%d\n" % (name, sizes[at])
        lists["keep-objects.tsv" if at in kept else "evict-objects.tsv"].append(row)
    assert len(lists) == 4 and all(len(rows) > 10_000 for rows in lists.values())
    return {name: b"".join(rows) for name, rows in lists.items()}


def write_inputs(texts, piped):
    """Returns the options and the settings for a run that reads them, one of them by a pipe."""
    for name, text in texts.items():
        pathlib.Path(name).write_bytes(text)
    paths = {name: "/dev/stdin" if name == piped else name for name in texts}
    options = ["--mirror", paths.pop("mirror")] if "mirror" in paths else []
    return options, paths | {"stdin": texts.get(piped, b"")}


def files_from(texts, out, piped):
    options, settings = write_inputs(texts, piped)
    program.run(BUDGET, out, *options, **settings)
    return program.files_in(out)


def expect_mistake(subject, text, message):
    for path, piped in [(subject, None), ("/dev/stdin", subject)]:
        options, settings = write_inputs(inputs | {subject: text}, piped)
        given = program.mistake(BUDGET, *options, **settings)
        assert given.startswith(f"rankmark: {path}: {message}".encode()), given


names, capture_names = make_names(OBJECT_COUNT), make_names(CAPTURE_COUNT)
sizes = [any_size() for _ in names]
needs = [rng.choices(range(OBJECT_COUNT), k=rng.choice([0, 0, 0, 1, 3])) for _ in names]
roots = [rng.choices(range(OBJECT_COUNT), k=rng.randint(1, 3)) for _ in capture_names]
objects = lay_out(
    [name, b"%d" % size, *(names[at] for at in needed)]
    for name, size, needed in zip(names, sizes, needs)
)
captures = lay_out([name, *(names[at] for at in ids)] for name, ids in zip(capture_names, roots))
inputs = {"objects": objects, "captures": captures}

expected = expected_lists()
twice = inputs | {"objects": objects + objects}
for texts, out, piped in [
    (inputs, "from-file", None),
    (inputs, "from-pipe", "objects"),
    (twice, "twice-from-file", None),
    (twice, "twice-from-pipe", "objects"),
]:
    assert files_from(texts, out, piped) == expected, out

# Each mistake is on the last line, far from anything that it repeats.
for subject, line, message in [
    ("objects", b"%b 1\n" % names[7], "there's already an object with this name and a different size"),
    ("objects", b"last 1 %b?\n" % names[-1], "there's no object with this name"),
    ("objects", b"last %d\n" % (2**63 - sum(sizes)), "the sizes add up to 2^63 bytes or more"),
    ("objects", b"#last 1\n", "a name can't begin with #"),
    ("objects", b" %blast 1\n" % MARK, "a name can't begin with a byte order mark"),
    ("objects", b"last 1", "this line has no ending"),
    ("captures", b"%b %b\n" % (capture_names[7], names[0]), "there's already a capture with this name"),
    ("captures", b"last\n", "this capture names no objects"),
    ("captures", b"#last %b\n" % names[0], "a name can't begin with #"),
    ("captures", b"last " + names[0], "this line has no ending"),
]:
    line_number = inputs[subject].count(b"\n") + 1
    expect_mistake(subject, inputs[subject] + line, f"line {line_number}: {message}")

commented_out = b"".join(b"# %b\n" % name for name in capture_names)
expect_mistake("captures", commented_out, "this input names no captures")

# This mirror has every object but the first, in any order, and a few of them at the wrong size.
entries = [[name, b"%d" % (sizes[at] + (at % 1000 == 1))] for at, name in enumerate(names)]
lacking = {names[at] for at in range(OBJECT_COUNT) if at == 0 or at % 1000 == 1}
inputs["mirror"] = lay_out(rng.sample(entries[1:], OBJECT_COUNT - 1))
files = files_from(inputs, "update", "mirror")
steps = [row.split(b"\t") for row in files.pop("steps.tsv").splitlines()]
assert files == expected | {"mirror.tsv": expected["keep-objects.tsv"]}

kept = {row.split(b"\t")[0] for row in expected["keep-objects.tsv"].split(b"\n")[:-1]}
for action, wanted in [(b"copy", kept & lacking), (b"delete", set(names[1:]) - (kept - lacking))]:
    assert sorted(name for verb, name, _ in steps if verb == action) == sorted(wanted), action

# Each capture with a root at the wrong size is withdrawn before anything is deleted.
first_delete = [verb for verb, _, _ in steps].index(b"delete")
broken = {name for name, ids in zip(capture_names, roots) if any(at % 1000 == 1 for at in ids)}
assert broken and broken <= {name for verb, name, _ in steps[:first_delete] if verb == b"withdraw"}

for line, message in [
    (b"%b 1\n" % names[7], "there's already an object with this name"),
    (b"last 1 1\n", "a line of the mirror has only a name and a size"),
    (b"last %d\n" % (2**63 - 10**6), "the sizes add up to 2^63 bytes or more"),
    (b"last 1", "this line has no ending"),
]:
    line_number = inputs["mirror"].count(b"\n") + 1
    expect_mistake("mirror", inputs["mirror"] + line, f"line {line_number}: {message}")
