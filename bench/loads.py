"""Writes the files `objects` and `captures` for an archive to time, and prints its total bytes.

usage: python3 loads.py web|cross-linked crawled|shuffled [SCALE]

A crawled archive lists each site's objects together, and a shuffled one lists them in no order.
"""
import random
import sys


class Archive:
    def __init__(self):
        self.rng = random.Random(1)
        self.lines, self.captures, self.total = [], [], 0

    def name(self, host, kind, extension):
        stamp = 20260101000000 + self.rng.randrange(1_130_000_000)
        return f"{stamp}/https://{host}.example/{kind}/{len(self.lines)}.{extension}"

    def add(self, host, kind, extension, needs=(), size=None):
        if size is None:
            is_video = self.rng.random() < 0.0003
            size = int(self.rng.lognormvariate(10.2, 0.7)) * (1000 if is_video else 1)
        name = self.name(host, kind, extension)
        self.lines.append(" ".join([name, str(size), *needs]) + "\n")
        self.total += size
        return name

    def add_files(self, host, kind, extension, count):
        return [self.add(host, kind, extension) for _ in range(count)]

    def add_index(self, host, kind, extension, count):
        return self.add(host, kind, "index", self.add_files(host, kind, extension, count))

    def capture(self, root):
        self.captures.append(f"{root}#{len(self.captures) % 1000} {root}\n")


def web(archive, scale):
    rng = archive.rng
    fonts = [archive.add_index("fonts.cdn", "family", "woff2", rng.randint(4, 40)) for _ in range(300)]
    libraries = [
        archive.add_index("scripts.cdn", "library", "js", rng.randint(5, 5000)) for _ in range(200)
    ]
    for site in range(int(4000 * scale)):
        host = f"www.site{site}"
        images = archive.add_files(host, "shared", "png", 200)
        themes = [
            archive.add(host, "themes", "css", needs)
            for _ in range(4)
            for needs in [rng.sample(images, 40) + rng.sample(fonts, 2) + rng.sample(libraries, 3)]
        ]
        gallery = []
        if site % 10 == 0:
            gallery = [archive.add_index(host, "gallery", "jpg", rng.randint(2000, 14000))]
        for _ in range(250):
            needs = archive.add_files(host, "images", "jpg", min(rng.randint(0, 9), 8))
            needs += rng.sample(images, 5) + [rng.choice(themes)]
            needs += gallery if rng.randrange(3) == 0 else []
            archive.capture(archive.add(host, "articles", "html", needs))


def cross_linked(archive, scale):
    rng, names = archive.rng, []
    for _ in range(int(1_000_000 * scale)):
        needs = rng.choices(names, k=4) if names else []
        names.append(archive.add("www.tangle", "articles", "html", needs, rng.randint(500, 1500)))
    for root in rng.sample(names, int(10_000 * scale)):
        archive.capture(root)


def main(shape, order, scale="1"):
    archive = Archive()
    {"web": web, "cross-linked": cross_linked}[shape](archive, float(scale))
    archive.rng.shuffle(archive.captures)
    if {"crawled": False, "shuffled": True}[order]:
        archive.rng.shuffle(archive.lines)
    for name, lines in [("objects", archive.lines), ("captures", archive.captures)]:
        with open(name, "w") as out:
            out.writelines(lines)
    print(archive.total)


if __name__ == "__main__":
    main(*sys.argv[1:])
