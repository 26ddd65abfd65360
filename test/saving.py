#!/usr/bin/env python3
"""Saves a result to paths that are drawn among folders and links, in and around an archive. A save
has to be refused just when that text in that file would change what the archive lists. It runs in
an empty folder."""
import os
import random
import subprocess

FOLDERS = ["issues", "issues/old", "issues/.trash", "issues/.trash/old", "issues-2", "out"]
NAMES = ["new-{}.md", "NEW-{}.TXT", "é-{}.markdown", ".new-{}.md", "new-{}.out", "new-{}"]
HABIT = "At the end of the day.\n"

rng = random.Random(1)


def run(*arguments):
    return subprocess.run([os.environ["PROGRAM"], *arguments], capture_output=True, timeout=30)


def all_names():
    return {f"{at}/{name}" for at, folders, files in os.walk(".") for name in folders + files}


def path_to(folder, start):
    """Returns a way from `start` to the folder. It may go through a link, or up from one."""
    link = f"{rng.choice(FOLDERS)}/{rng.choice(['to', '.to'])}-{rng.randrange(10**9)}"
    by_way_of = rng.choice([folder, rng.choice(FOLDERS)])
    os.symlink(os.path.relpath(by_way_of, os.path.dirname(link)), link)
    return rng.choice([
        os.path.relpath(folder, start),
        os.path.abspath(folder),
        f"{os.path.relpath(link, start)}/{os.path.relpath(folder, by_way_of)}",
    ])


def random_name(start, links):
    """Returns a path from `start` that leads, by that many links, to a file that isn't there."""
    folder = rng.choice(FOLDERS[:2] + FOLDERS)
    name = rng.choice(NAMES).format(links)
    if links > 0:
        os.symlink(random_name(folder, links - 1), f"{folder}/{name}")
    return f"{path_to(folder, start)}/{name}"


def check_one_save():
    """Returns whether it was refused."""
    for folder in FOLDERS:
        os.mkdir(folder)
    for name in ["issues/1.md", "issues/2.md", "issues/old/3.md", "draft.md"]:
        with open(name, "w") as file:
            file.write(HABIT)
    archive = path_to("issues", ".")
    command = rng.choice([["list", archive], ["mark", archive, "draft.md"]])
    name = random_name(".", rng.randrange(3))
    listed, printed, names = run("list", archive).stdout, run(*command).stdout, all_names()
    assert b"3  old/3.md" in listed, (archive, listed)

    with open(name, "wb") as file:
        file.write(printed)
    would_change = run("list", archive).stdout != listed
    os.remove(os.path.realpath(name))

    saved = run(*command, "-o", name)
    assert run("list", archive).stdout == listed, f"{command} -o {name} changed the list"
    assert (saved.returncode, saved.stdout) == (int(would_change), b""), (os.getcwd(), name, saved)
    if would_change:
        message = f"pet-phrases: {name}: can't save a result where it would be an issue\n"
        assert saved.stderr.decode().endswith(message), saved
        assert all_names() == names
    else:
        with open(name, "rb") as file:
            assert file.read() == printed
    return would_change


refused = 0
for number in range(300):
    os.mkdir(str(number))
    os.chdir(str(number))
    refused += check_one_save()
    os.chdir("..")
assert 30 < refused < 270, refused
