#!/usr/bin/env python3
"""Updates large mirrors with the built program, night after night, and checks every step."""
import filecmp
import os

import archives
import program


def read_rows(path):
    with open(path) as rows:
        return [tuple(row.split()) for row in rows]


def mark(roots, links, marked):
    """Returns what the roots lead to that wasn't marked yet."""
    found, pending = [], list(roots)
    while pending:
        at = pending.pop()
        if at not in marked:
            marked.add(at)
            found.append(at)
            pending += links[at]
    return found


def expected_steps(archive, mirror, kept, budget, limit):
    """Returns the steps, and whether they run to the end."""
    sizes, names = archive.sizes, [archives.name(at) for at in range(len(archive.sizes))]
    held = {at for at, name in enumerate(names) if mirror.get(name) == sizes[at]}
    users, damaged = [[] for _ in sizes], set()
    for at, needs in enumerate(archive.needs):
        for needed in needs:
            users[needed].append(at)
    mark(set(range(len(sizes))) - held, users, damaged)
    live = {rank for rank, root in enumerate(archive.captures, 1) if root not in damaged}
    serving = sorted(live - set(kept))

    needed, shares = set(), {}
    place = {at: position for position, at in enumerate(archive.order)}
    for rank in kept + serving:
        found = mark([archive.captures[rank - 1]], archive.needs, needed)
        shares[rank] = sorted(found, key=place.get)

    steps, total = [], sum(mirror.values())

    def step(action, name, change=0):
        nonlocal total
        total += change
        steps.append((action, name, str(total)))

    def retire():
        rank = serving.pop()
        step("withdraw", f"capture-{rank}")
        for at in shares[rank]:
            step("delete", names[at], -sizes[at])

    for rank, root in reversed(list(enumerate(archive.captures, 1))):
        if rank not in live and names[root] in mirror:
            step("withdraw", f"capture-{rank}")
    staying = {names[at] for at in held & needed}
    for name, size in mirror.items():
        if name not in staying:
            step("delete", name, -size)
    while total > budget:
        retire()
    for rank in kept:
        for at in shares[rank]:
            if at not in held:
                limit -= sizes[at]
                if limit < 0:
                    return steps, False
                while total + sizes[at] > budget:
                    retire()
                step("copy", names[at], sizes[at])
        step("publish", f"capture-{rank}")
    while serving:
        retire()
    return steps, True


def check(shape, objects, captures, old_budget, budget, limit):
    """The mirror was filled for the opposite ranking, and has one unknown name."""
    archive = archives.make(shape, objects, captures)
    with open("captures") as ranking, open("old-captures", "w") as out:
        out.writelines(reversed(ranking.readlines()))
    program.run(old_budget, f"{shape}-old", captures="old-captures")
    listing = f"{shape}-old/keep-objects.tsv"
    with open(listing, "a") as out:
        print("unknown", 7, file=out)

    program.run(budget, shape)
    kept = [int(row[1]) for row in read_rows(f"{shape}/keep-captures.tsv")]
    actions, is_finished, night = set(), False, 0
    while not is_finished:
        night += 1
        folder = f"{shape}-{night}"
        program.run(budget, folder, "--mirror", listing, "--copy-limit", str(limit))
        for name in os.listdir(shape):
            assert filecmp.cmp(f"{shape}/{name}", f"{folder}/{name}", shallow=False), name

        mirror = {name: int(size) for name, size in read_rows(listing)}
        steps, is_finished = expected_steps(archive, mirror, kept, budget, limit)
        assert read_rows(f"{folder}/steps.tsv") == steps, folder
        actions |= {action for action, _, _ in steps}
        listing = f"{folder}/mirror.tsv"

    assert filecmp.cmp(listing, f"{shape}/keep-objects.tsv", shallow=False)
    assert "withdraw" in actions
    return night


assert check("sites", 200_000, 30_000, 70_000_000, budget=60_000_000, limit=15_000_000) > 1
assert check("tangle", 50_000, 2_000, 3_000_000, budget=2_000_000, limit=50_000) > 1

# Here the mirror has every object, so every capture is live.
check("chain", 300_000, 100_000, 10**12, budget=20_000_000, limit=0)
check("ring", 300_000, 100_000, 10**12, budget=20_000_000, limit=0)
