#!/usr/bin/env python3
"""Compares a repair of a pool with full leaves and many windows with a plain reading of its blocks.

This reads the format for itself, so a slip in the program's decoder isn't in the model too.
"""

import os
import struct
import subprocess

BLOCK_SIZE = 4096
LEAF = 4
VOLUMES, SIZE, CHUNKS = 4, 200_000, 500_000
WINDOW = 8192


def run(arguments, exit_code=0):
    done = subprocess.run([os.environ["PROGRAM"], *arguments.split()], stdout=subprocess.PIPE, text=True)
    assert done.returncode == exit_code, (arguments, done.returncode)
    return done.stdout


def surviving_leaves():
    """Yields the generation, volume, range and mappings of each leaf that the damage left alone."""
    with open("pool", "rb") as pool, open("bad", "rb") as bad:
        while block := pool.read(BLOCK_SIZE):
            if block == bad.read(BLOCK_SIZE) and block[12] == LEAF:
                count, generation, volume, low, high = struct.unpack_from("<14xH16xI2xH16xII", block)
                yield generation, volume, low, high, list(struct.iter_unpack("<III4x", block[64 : 64 + 16 * count]))


def best_guesses():
    """Returns what each address should hold: a chunk and its birth, None, or why it's lost."""
    volumes = [["no-node"] * SIZE for _ in range(VOLUMES)]
    latest_births = {}
    for _, volume, low, high, mappings in sorted(surviving_leaves()):
        volumes[volume][low:high] = [None] * (high - low)
        for address, chunk, born in mappings:
            volumes[volume][address] = chunk, born
            latest_births[chunk] = max(born, latest_births.get(chunk, 0))

    contested = set()
    for guesses in volumes:
        for address, guess in enumerate(guesses):
            if isinstance(guess, tuple) and guess[1] < latest_births[guess[0]]:
                guesses[address] = "rival-claim"
                contested.add(guess[0] // WINDOW)
    assert len(contested) >= 20, "the drill should have rival claims in many windows"
    return volumes


def repaired():
    """Returns the same, as the new metadata and losses.txt have it."""
    volumes = [[None] * SIZE for _ in range(VOLUMES)]
    for line in run("show out/metadata").splitlines()[1:]:
        volume, first, last, _, chunk, born = line.split()
        if chunk != "-":
            for i in range(int(last) + 1 - int(first)):
                volumes[int(volume)][int(first) + i] = int(chunk) + i, int(born)

    with open("out/losses.txt") as losses:
        for line in losses.readlines()[1:]:
            volume, first, last, status, cause = line.split()
            if status == "lost":
                for address in range(int(first), int(last) + 1):
                    assert volumes[int(volume)][address] is None, line
                    volumes[int(volume)][address] = cause
    return volumes


run(f"generate -o pool --size {SIZE} --chunks {CHUNKS} --generations 40 --requests 300")
run("damage pool -o bad --roots --percent 10")
run("repair bad -o out", exit_code=1)
run("check out/metadata")
for volume, (found, expected) in enumerate(zip(repaired(), best_guesses())):
    for address in range(SIZE):
        assert found[address] == expected[address], (volume, address, found[address], expected[address])
