#!/usr/bin/env python3
"""Rebalances thousands of projects with the built program, and kills it partway the first time.

An argument multiplies the number of projects, for timing by hand.
"""
import os
import random
import signal
import subprocess
import sys
import tempfile
import time

PROJECTS = 1_000 * (int(sys.argv[1]) if len(sys.argv) > 1 else 1)
rng = random.Random(1)


def make_file(path, size):
    with open(path, "wb") as file:
        file.write(path.encode())
        file.truncate(size)


def stored_files(volume):
    for folder, folders, files in os.walk(volume):
        for name in folders + files:
            path = os.path.join(folder, name)
            yield os.lstat(path).st_ino, os.path.getsize(path) if name in files else 0


def use(volume):
    sizes = dict(stored_files(volume))
    return sum(sizes.values()), len(sizes)


def make_site():
    """a has a few large files in each project, and b has many small ones. Some of a's are tied."""
    files, ties = [], []
    for i in range(PROJECTS):
        os.makedirs(f"a/large{i}")
        os.makedirs(f"b/numerous{i}/reads")
        files.append((f"a/large{i}/data", rng.randrange(100, 1 << 20)))
        files += [(f"b/numerous{i}/reads/{j}", 40) for j in range(rng.randrange(60))]
        if i % 5 == 4:
            ties.append((f"a/large{rng.randrange(i)}/data", f"a/large{i}/borrowed"))
    for path, size in files:
        make_file(path, size)
    for path, other in ties:
        os.link(path, other)
    return files, ties


with tempfile.TemporaryDirectory(dir="/dev/shm" if os.access("/dev/shm", os.W_OK) else ".") as here:
    start = os.getcwd()
    os.chdir(here)
    files, ties = make_site()
    busy = [f"large{i}" for i in range(0, PROJECTS, 7)]
    with open("jobs", "w") as file:
        file.write("\n".join(busy))

    # a is at 98% of the byte limit, and b at 98% of the file limit.
    limits = (use("a")[0] * 100 // 98, use("b")[1] * 100 // 98)
    command = [os.environ["PROGRAM"], "--jobs", "jobs"]
    for volume in "ab":
        command += ["--volume", volume, *map(str, limits)]

    began = time.time()
    preview = subprocess.run(command, check=True, stdout=subprocess.PIPE, text=True).stdout
    print(f"{len(files)} files, planned in {time.time() - began:.1f} s: {preview.splitlines()[-1]}")

    command += ["--apply", "--yes"]
    with subprocess.Popen(command, stdout=subprocess.PIPE, text=True) as first:
        next(line for line in first.stdout if line.startswith("Step 9 of"))
        time.sleep(0.002)
        first.send_signal(signal.SIGKILL)

    began = time.time()
    subprocess.run(command, check=True, stdout=subprocess.DEVNULL)
    print(f"applied in {time.time() - began:.1f} s")

    for volume in "ab":
        assert all(used <= limit * 0.9 for used, limit in zip(use(volume), limits)), volume
        assert not [name for name in os.listdir(volume) if name.startswith(".")]
    for path, size in files:
        with open(path, "rb") as file:
            assert file.read(len(path)) == path.encode() and os.path.getsize(path) == size, path
    assert all(os.path.samefile(path, other) for path, other in ties)
    assert not any(os.path.islink(f"a/{name}") for name in busy)
    os.chdir(start)
