#!/usr/bin/env python3
"""Repairs and resolves a large pool, and pools at the format's limits, with the built program."""

import bisect
import filecmp
import os
import random
import shutil
import struct
import subprocess

PROGRAM = os.environ["PROGRAM"]


def run(arguments, exit_code=0):
    done = subprocess.run([PROGRAM, *arguments.split()], stdout=subprocess.PIPE, text=True)
    assert done.returncode == exit_code, (arguments, done.returncode)
    return done.stdout


def rows(text):
    """Yields each line's volume, first address, end and remaining words."""
    for line in text.splitlines()[1:]:
        volume, first, last, *rest = line.split()
        yield int(volume), int(first), int(last) + 1, rest


def certain_runs(pool, losses):
    """Returns the pool's runs of mappings, less the ranges that are in `losses`."""
    runs = []
    for volume, start, end, (status, chunk, born) in rows(run(f"show {pool}")):
        first = start
        at = max(bisect.bisect(losses, (volume, start)) - 1, 0)
        while start < end:
            while at < len(losses) and (losses[at][0], losses[at][2]) <= (volume, start):
                at += 1
            gap = losses[at][1:] if at < len(losses) and losses[at][0] == volume else (end, end)
            if start < gap[0]:
                runs.append((volume, start, min(gap[0], end), status, int(chunk) + start - first, born))
            start = gap[1]
    return runs


def bytes_read():
    """Linux counts the reads of finished children too. Elsewhere, passes aren't counted."""
    if not os.path.exists("/proc/self/io"):
        return 0
    with open("/proc/self/io") as counters:
        return int(counters.readline().split()[1])


def unpadded_size(result):
    """The last volume's root is the last block before the padding."""
    with open(result, "rb") as metadata:
        superblock = metadata.read(4096)
    (volumes,) = struct.unpack_from("<H", superblock, 14)
    (root,) = struct.unpack_from("<I", superblock, 64 + 8 * (volumes - 1))
    return (root + 1) * 4096


def held_at(runs, volume, address):
    """Returns the status and the chunk that `show` gives an address."""
    at = bisect.bisect(runs, (volume, address + 1)) - 1
    if at < 0 or (runs[at][0], runs[at][2]) <= (volume, address):
        return "empty", None
    _, start, _, (status, chunk, _) = runs[at]
    return status, None if chunk == "-" else int(chunk) + address - start


def relatives(runs):
    """Finds a lender for each volume that has a run of mappings in common with another."""
    holders, lenders = {}, {}
    for volume, _, _, (_, chunk, _) in runs:
        if chunk != "-" and holders.setdefault(chunk, volume) != volume:
            lenders[volume], lenders[holders[chunk]] = holders[chunk], volume
    return lenders


def resolve_drill(volumes, size, losses):
    """Cuts the repaired pool into some 100,000 stripes. It drops every third, and keeps the rest."""
    had = list(rows(run("show drill/out/metadata")))
    lenders = relatives(had)
    width = max(volumes * size // 100_000, 1)
    with open("drill/decisions", "w") as decisions:
        for volume in range(volumes):
            keep = ["accept"] + ([f"borrow {lenders[volume]}"] if volume in lenders else [])
            for first in reversed(range(0, size, width)):
                for action in ["drop"] if first // width % 3 == 0 else keep:
                    print(volume, first, min(first + width, size) - 1, action, file=decisions)

    before = bytes_read()
    command = [PROGRAM, *"resolve drill/out/metadata drill/decisions -o drill/done".split()]
    exit_code = subprocess.run(command, stdout=subprocess.DEVNULL).returncode
    # One pass over the pool, one over the scratch file, and about one over the lenders.
    read = bytes_read() - before - os.path.getsize("drill/decisions")
    assert read <= 3 * unpadded_size("drill/out/metadata") + 1_000_000
    run("check drill/done/metadata")
    has = list(rows(run("show drill/done/metadata")))
    assert exit_code == any(status != "mapped" for _, _, _, (status, _, _) in has)

    rng = random.Random(1)
    for volume, start, end in losses:
        for address in start, rng.randrange(start, end), end - 1:
            status, chunk = held_at(had, volume, address)
            lent_status, lent_chunk = held_at(had, lenders.get(volume, volume), address)
            if address // width % 3 == 0:
                expected = "empty", None
            elif status == "doubtful":
                expected = "empty" if chunk is None else "mapped", chunk
            else:
                expected = "lost" if lent_status == "lost" else "doubtful", lent_chunk
            assert held_at(has, volume, address) == expected, (volume, address)


def drill(volumes, size, workload, damage, exit_code):
    os.mkdir("drill")
    run(f"generate -o drill/pool --size {size} {workload}")
    run(f"damage drill/pool -o drill/bad {damage}")

    before = bytes_read()
    run("repair drill/bad -o drill/out", exit_code)
    # Three passes over the pool and two over the scratch file, which is at most 5/4 of its size.
    assert bytes_read() - before <= 5.5 * os.path.getsize("drill/bad") + 1_000_000
    run("check drill/out/metadata")

    covered = [0] * volumes
    with open("drill/out/ranges.txt") as ranges:
        for volume, start, end, _ in rows(ranges.read()):
            assert covered[volume] == start < end
            covered[volume] = end
    assert covered == [size] * volumes

    with open("drill/out/losses.txt") as listed:
        losses = [row[:3] for row in rows(listed.read())]
    certain = certain_runs("drill/out/metadata", losses)
    assert certain and certain == certain_runs("drill/pool", losses)

    resolve_drill(volumes, size, losses)
    assert certain == certain_runs("drill/done/metadata", losses)
    for pool, result in ("drill/bad", "drill/out/metadata"), ("drill/out/metadata", "drill/done/metadata"):
        assert os.path.getsize(result) == max(os.path.getsize(pool), unpadded_size(result))

    run("repair drill/bad -o drill/done --replace", exit_code)
    names = ["losses.txt", "metadata", "ranges.txt"]
    assert sorted(os.listdir("drill/done")) == names
    assert filecmp.cmpfiles("drill/out", "drill/done", names, shallow=False)[0] == names
    shutil.rmtree("drill")


def cut_drill(workload, last):
    """With no snapshots, a workload that's one commit longer has the same history until then."""
    os.mkdir("drill")
    run(f"generate -o drill/pool {workload} --snapshots 0 --generations {last}")
    run(f"generate -o drill/next {workload} --snapshots 0 --generations {last + 1}")
    blocks = os.path.getsize("drill/next") // 4096
    labels = " ".join(f"--block {4**power}" for power in range(16) if 4**power < blocks)
    run(f"damage drill/next -o drill/cut {labels}")

    before = bytes_read()
    assert "Set aside" in run(f"repair drill/cut -o drill/out --generation {last}")
    assert bytes_read() - before <= 5.5 * os.path.getsize("drill/cut") + 1_000_000
    run("check drill/out/metadata")
    assert run("show drill/out/metadata") == run("show drill/pool")
    shutil.rmtree("drill")


busy = "--chunks 10000000 --generations 40 --requests 300"
drill(4, 3_000_000, busy, "--roots --percent 1", exit_code=1)
drill(4, 300_000, busy, "--roots", exit_code=0)
cut_drill("--size 1000000 --chunks 10000000 --requests 3000", last=30)

largest = 2**32 - 1
drill(2, largest, f"--volumes 1 --chunks {largest} --fill 0 --requests 1000", "--percent 1", exit_code=1)
drill(504, 2000, "--volumes 4 --snapshots 500 --chunks 2000000", "--roots", exit_code=0)
drill(504, 2000, "--volumes 4 --snapshots 500 --chunks 2000000", "--roots --percent 5", exit_code=1)
drill(4, 20_000, "--fanout 2", "--roots --percent 1", exit_code=1)
