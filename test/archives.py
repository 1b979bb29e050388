"""Writes the files `objects` and `captures` for a made-up archive.

usage: python3 archives.py SHAPE OBJECT-COUNT CAPTURE-COUNT
"""
import random
import sys


class Archive:
    def __init__(self):
        self.rng = random.Random(1)
        self.sizes, self.needs, self.captures = [], [], []

    def add(self, needs=()):
        self.sizes.append(self.rng.randrange(2000))
        self.needs.append(list(needs))
        return len(self.sizes) - 1

    def add_assets(self, count):
        return [self.add() for _ in range(count)]

    def capture_page(self, needs):
        self.captures.append(self.add(needs))

    def write(self):
        self.order = list(range(len(self.sizes)))
        self.rng.shuffle(self.order)
        with open("objects", "w") as out:
            for at in self.order:
                print(name(at), self.sizes[at], *map(name, self.needs[at]), file=out)
        with open("captures", "w") as out:
            for rank, root in enumerate(self.captures, 1):
                print(f"capture-{rank}", name(root), file=out)


def name(at):
    return f"site.example/{at}"


def sites(archive, objects, captures):
    """Each page has one of 20 themes, which overlap, and 3 of 30 libraries. A few pages are light."""
    rng = archive.rng
    assets = archive.add_assets(objects // 2)
    themes = [archive.add(rng.sample(assets, len(assets) // 8)) for _ in range(20)]
    libraries = [archive.add(archive.add_assets(objects // 60)) for _ in range(30)]
    for _ in range(captures):
        shared = [rng.choice(themes)] + rng.sample(libraries, 3) if rng.random() < 0.9 else []
        archive.capture_page(shared + rng.sample(assets, 3))


def mashups(archive, objects, captures):
    """Each page has 3 of 20 themes, which overlap, and 3 of 30 libraries whose files form cycles."""
    rng = archive.rng
    assets = archive.add_assets(objects // 2)
    themes = [archive.add(rng.sample(assets, len(assets) // 8)) for _ in range(20)]
    libraries = []
    for _ in range(30):
        files = archive.add_assets(objects // 60)
        for file in files:
            archive.needs[file].append(rng.choice(files))
        libraries.append(archive.add(files))
    for _ in range(captures):
        shared = rng.sample(themes, 3) + rng.sample(libraries, 3) if rng.random() < 0.9 else []
        archive.capture_page(shared + rng.sample(assets, 3))


def chain(archive, objects, captures):
    """Each revision is a delta from the one before, and the newest rank highest."""
    revisions = [archive.add([at - 1] if at else []) for at in range(objects)]
    for revision in sorted(archive.rng.sample(revisions, captures), reverse=True):
        archive.capture_page([revision])


def ring(archive, objects, captures):
    """One huge cycle, which each capture enters somewhere else."""
    for at in range(objects):
        archive.add([(at + 1) % objects, archive.rng.randrange(objects)])
    for _ in range(captures):
        archive.capture_page([archive.rng.randrange(objects)])


def tangle(archive, objects, captures):
    """Each object needs a few earlier ones at random, so there's little worth remembering."""
    for at in range(objects):
        archive.add([archive.rng.randrange(at) for _ in range(4 if at else 0)])
    for _ in range(captures):
        archive.capture_page([archive.rng.randrange(objects)])


def make(shape, objects, captures):
    archive = Archive()
    shapes = {"sites": sites, "mashups": mashups, "chain": chain, "ring": ring, "tangle": tangle}
    shapes[shape](archive, objects, captures)
    archive.write()
    return archive


if __name__ == "__main__":
    make(sys.argv[1], int(sys.argv[2]), int(sys.argv[3]))
