#!/usr/bin/env python3
"""Runs the built program on large archives, and checks its lists by tracing them again."""
import bisect
import math

import archives
import program

REJECTIONS_TO_CHECK = 2000


def read_list(folder, name):
    with open(f"{folder}/{name}.tsv") as rows:
        return [(name, *map(int, numbers)) for name, *numbers in map(str.split, rows)]


def newly_needed(archive, root, kept):
    found, pending = set(), [root]
    while pending:
        at = pending.pop()
        if at not in found and at not in kept:
            found.add(at)
            pending += archive.needs[at]
    return found


def costs_at_turns(archive, ranks, kept_at):
    """Each object gets a bit for each of the ranks that needs it, so they're all traced at once."""
    needed_by = [0] * len(archive.sizes)
    for bit, rank in enumerate(ranks):
        needed_by[archive.captures[rank - 1]] |= 1 << bit

    order, before = range(len(needed_by)), None
    while needed_by != before:
        order, before = order[::-1], needed_by.copy()
        for at in order:
            for needed in archive.needs[at]:
                needed_by[needed] |= needed_by[at]

    # The costs are added up in binary, with a mask of the ranks for each digit.
    digits = [0] * 64
    for at, size in enumerate(archive.sizes):
        unpaid = (1 << bisect.bisect(ranks, kept_at.get(at, math.inf))) - 1
        for place in range(size.bit_length()):
            carry = needed_by[at] & unpaid if size >> place & 1 else 0
            while carry:
                digits[place], carry = digits[place] ^ carry, digits[place] & carry
                place += 1

    return [
        sum((mask >> bit & 1) << place for place, mask in enumerate(digits))
        for bit in range(len(ranks))
    ]


def check(shape, objects, captures, budget):
    archive = archives.make(shape, objects, captures)
    program.run(budget, shape)

    turns = [(row, True) for row in read_list(shape, "keep-captures")]
    turns += [(row, False) for row in read_list(shape, "evict-captures")]
    turns.sort(key=lambda turn: turn[0][1])
    assert len(turns) == captures

    kept, room, rejected = {}, budget, []
    for rank, (row, is_kept) in enumerate(turns, 1):
        cost = row[2]
        assert row == (f"capture-{rank}", rank, cost, room) and is_kept == (cost <= room), row
        if is_kept:
            added = newly_needed(archive, archive.captures[rank - 1], kept)
            assert cost == sum(archive.sizes[at] for at in added), row
            kept.update(dict.fromkeys(added, rank))
            room -= cost
        else:
            rejected.append(rank)

    ranks = rejected[:: max(len(rejected) // REJECTIONS_TO_CHECK, 1)]
    assert len(ranks) > 1000
    for rank, cost in zip(ranks, costs_at_turns(archive, ranks, kept)):
        assert turns[rank - 1][0][2] == cost, (turns[rank - 1], cost)

    for list_name, is_kept in [("keep-objects", True), ("evict-objects", False)]:
        listed = [at for at in archive.order if (at in kept) == is_kept]
        expected = [(archives.name(at), archive.sizes[at]) for at in listed]
        assert read_list(shape, list_name) == expected, list_name


check("sites", 300_000, 50_000, budget=100_000_000)
check("mashups", 100_000, 20_000, budget=50_000_000)
check("chain", 300_000, 100_000, budget=20_000_000)
check("ring", 300_000, 100_000, budget=20_000_000)
check("tangle", 50_000, 2_000, budget=2_000_000)
