#!/usr/bin/env python3
"""Runs the built program on archives that take minutes if it retraces their shared parts.

Each is also run with room for everything, which takes one trace. The two are compared by CPU time,
so the test holds on a slow or busy machine.
"""
import pathlib
import random
import resource
import shutil

import program

# They take up to about five times as long. Retracing takes fifty times or more.
MAX_SLOWDOWN = 15


def cpu_time(budget):
    shutil.rmtree("plan", ignore_errors=True)
    before = resource.getrusage(resource.RUSAGE_CHILDREN)
    program.run(budget, "plan", limit=120)
    after = resource.getrusage(resource.RUSAGE_CHILDREN)
    return after.ru_utime + after.ru_stime - before.ru_utime - before.ru_stime


def check(label, objects, roots, budget, rejected):
    """`rejected` has the rank, cost and room of each capture that doesn't fit."""
    pathlib.Path("objects").write_text("\n".join(objects) + "\n")
    pathlib.Path("captures").write_text("".join(f"c{at} {root}\n" for at, root in enumerate(roots, 1)))
    roomy, tight = cpu_time(10**18), cpu_time(budget)
    print(f"{label}: {tight:.2f} s, and {roomy:.2f} s with room for everything")
    rows = "".join(f"c{rank}\t{rank}\t{cost}\t{room}\n" for rank, cost, room in rejected)
    is_right = pathlib.Path("plan/evict-captures.tsv").read_text() == rows
    assert is_right and tight < MAX_SLOWDOWN * roomy, label


def check_indexes(pages, index_count, library_count):
    """Each page has its own image, and needs libraries of 50 files and indexes of all the images."""
    objects, shared, files = [], [], []
    for index in range(index_count):
        images = " ".join(f"img{at}" for at in range(index, pages, index_count))
        objects.append(f"index{index} 1000 {images}")
        shared.append(f"index{index}")
    for library in range(library_count):
        names = [f"lib{library}.{at}" for at in range(50)]
        objects += [" ".join([name, "10", *names[max(at - 2, 0) : at]]) for at, name in enumerate(names)]
        shared.append(names[-1])
        files += names

    needs = " ".join(shared)
    objects += [f"img{at} 1000\npage{at} 100 img{at} {needs}" for at in range(pages)]
    objects.append(" ".join(["docs 1", *files]))
    roots = [f"page{at}" for at in range(pages)] + ["docs"]
    cost = 100 + 1000 * (pages + index_count) + 10 * len(files)
    rejected = [(rank, cost, 10**7) for rank in range(1, pages + 1)]
    check(f"{index_count} indexes and {library_count} libraries", objects, roots, 10**7, rejected)


def check_chain(revisions, rejected_count):
    """Each revision is a delta from the one before, and the newest rank highest."""
    objects = ["r1 1000"] + [f"r{at} 1000 r{at - 1}" for at in range(2, revisions + 1)]
    roots = [f"r{at}" for at in range(revisions, 0, -1)]
    budget = 1000 * (revisions - rejected_count)
    rejected = [(at + 1, 1000 * (revisions - at), budget) for at in range(rejected_count)]
    check(f"a chain with {rejected_count} rejected", objects, roots, budget, rejected)


def check_drawn_chain(seed):
    """However a chain is linked and captured, what's paid for before its turn should cost no time."""
    rng = random.Random(seed)
    revisions, reach = 600_000, rng.randint(1, 3)
    log = " ".join([f"log {10**12}", *(f"r{at}" for at in range(revisions))])
    objects = ["note 0", "font 50", f"video {10**12}", log]
    shared = rng.choice([[], ["font"]])
    for at in range(revisions):
        earlier = [f"r{before}" for before in range(max(at - reach, 0), at)]
        objects.append(" ".join([f"r{at} 1000", *earlier, *shared]))

    # Each capture is a revision's number, or None, and one more root. The last needs the log, which
    # makes each revision a part of its own even if it isn't captured.
    copies, video_share = rng.choice([1, 2, 100]), rng.choice([0, 0.1, 0.9])
    captures = [
        (at - at % copies, "video" if rng.random() < video_share else "note")
        for at in reversed(range(revisions))
    ]
    for _ in range(rng.choice([0, 1, 3])):
        place = rng.choice([0, 20 * copies, rng.randrange(len(captures))])
        captures[place:place] = [(None, rng.choice(["note", "video"]))] * 100_000
    captures.append((revisions - 1, "log"))

    budget = 1000 * (revisions - copies * rng.choice([10, 30, 100]))
    roots, rejected, paid = [], [], 0
    for rank, (at, other) in enumerate(captures, 1):
        roots.append(other if at is None else f"r{at} {other}")
        cost = 0 if at is None else max(1000 * (at + 1) + 50 * len(shared) - paid, 0)
        cost += 0 if other == "note" else 10**12
        if paid + cost <= budget:
            paid += cost
        else:
            rejected.append((rank, cost, budget - paid))
    check(f"chain {seed}", objects, roots, budget, rejected)


for seed in range(8):
    check_drawn_chain(seed)

check_chain(1_000_000, 10)
check_chain(1_000_000, 100)

check_indexes(1_000_000, 3, 0)
check_indexes(1_000_000, 8, 0)
check_indexes(1_000_000, 1, 2)
check_indexes(500_000, 40, 20)
