#!/usr/bin/env python3
"""Moves awkward projects with the built program, between two real file systems where there are two."""
import errno
import os
import shutil
import stat
import struct
import subprocess
import tempfile

OTHER_DISK = "/dev/shm" if os.access("/dev/shm", os.W_OK) else "."


def rebalance(*arguments, code=0):
    done = subprocess.run([os.environ["PROGRAM"], *arguments], capture_output=True, text=True)
    assert done.returncode == code, done
    return done.stdout


def write(path, contents):
    os.makedirs(os.path.dirname(path), exist_ok=True)
    with open(path, "wb") as file:
        file.write(contents)


def acl_for(user):
    anyone = 0xFFFFFFFF
    entries = [(1, 7, anyone), (2, 5, user), (4, 5, anyone), (16, 5, anyone), (32, 0, anyone)]
    return struct.pack("<I", 2) + b"".join(struct.pack("<HHI", *entry) for entry in entries)


def supports(name, value, *folders):
    try:
        for folder in folders:
            with tempfile.TemporaryDirectory(dir=folder) as probe:
                os.setxattr(probe, name, value)
    except OSError as error:
        assert error.errno == errno.ENOTSUP, error
        return False
    return True


def snapshot(*projects):
    """What a user sees through the old paths, with each stored file numbered by its first name."""
    seen, numbers = {}, {}
    for project in projects:
        for folder, folders, files in os.walk(project + "/"):
            folders.sort()
            for path in [folder] + [os.path.join(folder, name) for name in sorted(files)]:
                found = os.lstat(path)
                contents = open(path, "rb").read() if os.path.isfile(path) else None
                names = [] if stat.S_ISLNK(found.st_mode) else os.listxattr(path)
                seen[path] = (
                    found.st_mode, found.st_uid, found.st_gid, found.st_mtime_ns, contents,
                    numbers.setdefault((found.st_dev, found.st_ino), len(numbers)),
                    {name: os.getxattr(path, name) for name in names if "selinux" not in name},
                )
    return seen


def make_projects(b):
    write("a/climate/runs/grid", os.urandom(3_000_000))
    write(b"a/climate/not \xff utf-8\n", b"odd")
    write("a/ocean/empty", b"")
    os.link("a/climate/runs/grid", "a/ocean/grid")
    write("a/fusion/state", os.urandom(1_000_000))
    os.symlink("../fusion/state", "a/ocean/input")
    os.symlink("nowhere", "a/ocean/dangling")
    os.link("a/ocean/dangling", "a/ocean/dangling-too", follow_symlinks=False)
    with open("a/ocean/sparse", "wb") as file:
        file.truncate(5_000_000)

    if supports("user.grant", b"x", "a", b):
        os.setxattr("a/ocean/grid", "user.grant", b"NSF")
    if supports("system.posix_acl_default", acl_for(7), "a", b):
        os.setxattr("a/ocean/empty", "system.posix_acl_access", acl_for(7))
        os.setxattr("a/ocean", "system.posix_acl_default", acl_for(7))
        os.setxattr(b, "system.posix_acl_default", acl_for(8))  # The copies mustn't inherit this.
    if os.geteuid() == 0:
        os.chown("a/ocean/grid", 1001, 50)
        os.lchown("a/ocean/input", 1001, 50)
        os.chown("a/ocean", 1001, 50)
    for volume in ["a", b]:
        os.chmod(volume, 0o1777)  # as a scratch volume often is
    os.chmod("a/ocean/grid", 0o4550)
    os.chmod("a/climate/runs", 0o2555)


with tempfile.TemporaryDirectory(dir=OTHER_DISK) as b, tempfile.TemporaryDirectory(dir=".") as here:
    b = os.path.realpath(b)
    os.chdir(here)
    make_projects(b)
    write("./jobs", b"#!/bin/sh\necho \"$PWD/a/fusion\"\n")
    write("./idle", b"#!/bin/sh\n")
    for program in ["jobs", "idle"]:
        os.chmod(program, 0o755)
    projects = ["a/climate", "a/ocean", "a/fusion"]
    site = ["--volume", "a", "9M", "100", "--volume", b, "10M", "100"]
    site += ["--jobs-program", "./jobs", "--jobs-program", "./idle"]

    assert "fusion has a running job" in rebalance(*site)
    assert os.listdir(b) == []

    # A program on a volume isn't run, since a user could have changed it.
    shutil.copy("idle", "a/fusion/planted")
    os.environ["PATH"] += ":" + os.path.abspath("a/fusion")
    for program in ["a/fusion/planted", "planted"]:
        assert rebalance(*site, "--jobs-program", program, code=1) == ""
    rebalance(*site, "--jobs-program", "true")
    os.remove("a/fusion/planted")
    before = snapshot(*projects)

    assert rebalance(*site, "--apply", "--yes").endswith("Done.\n")
    assert snapshot(*projects) == before
    assert sorted(os.listdir("a")) == ["climate", "fusion", "ocean"]
    assert sorted(os.listdir(b)) == ["climate", "ocean"]
    assert os.readlink("a/ocean") == f"{b}/ocean"
    assert os.stat("a/ocean/sparse").st_blocks < 100

    # They can move back, although their own links have taken their old names.
    back = ["--volume", "a", "20M", "100", "--volume", b, "8M", "100", "--jobs", "/dev/null"]
    rebalance(*back, "--apply", "--yes")
    assert snapshot(*projects) == before
    assert os.path.realpath("a/ocean") == os.path.realpath("a/ocean.2")
    os.chdir("..")
