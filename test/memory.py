#!/usr/bin/env python3
"""Measures the built program's peak memory on archives that repeat a long passage. That covers
reading the issues, the tree that mark builds, and the output. It runs in an empty folder."""
import os
import subprocess

MB = 1 << 20

# Each core has its own buffers, so the bounds are for at most four.
if hasattr(os, "sched_setaffinity"):
    os.sched_setaffinity(0, sorted(os.sched_getaffinity(0))[:4])


def write_archive(folder, issues):
    os.mkdir(folder)
    for number, words in enumerate(issues):
        write_sentence(f"{folder}/{number}.md", words)


def write_sentence(path, words):
    with open(path, "w") as file:
        file.write(" ".join(words) + ".\n")


def count_lines(file):
    return sum(piece.count(b"\n") for piece in iter(lambda: file.read(MB), b""))


def check(*arguments, lines, megabytes):
    """The count of lines shows that the run did all of its work."""
    process = subprocess.Popen([os.environ["PROGRAM"], *arguments], stdout=subprocess.PIPE)
    printed = count_lines(process.stdout)
    _, status, usage = os.wait4(process.pid, 0)
    peak = usage.ru_maxrss * 1024
    print(*arguments, f"took {peak // MB} MB")
    assert (status, printed) == (0, lines), (status, printed)
    assert peak < megabytes * MB


def check_commands(folder, passage, rows, megabytes):
    write_sentence("draft.md", passage)
    check("list", folder, lines=1 + rows, megabytes=megabytes)
    check("mark", folder, "draft.md", lines=2 + rows, megabytes=megabytes)
    check("mark", folder, "draft.md", "--top", str(rows), lines=2 + rows, megabytes=megabytes)


# The passage has 200 million phrases in it. The issues' text is 80 MB, so it can't be kept either.
passage = [f"passage{number:05}" for number in range(20_000)]
write_archive("same", [passage] * 300)
check_commands("same", passage, rows=1, megabytes=64)

# A line of the ignore file may be as long. Standing words in the middle leave a row on each side.
write_sentence("accepted.txt", passage)
check("list", "same", "--ignore", "accepted.txt", lines=1, megabytes=64)
check("mark", "same", "draft.md", "--ignore", "accepted.txt", lines=1, megabytes=64)
write_sentence("standing.txt", ["standing:"] + passage[10:-10])
check("list", "same", "--ignore", "standing.txt", lines=1 + 2, megabytes=64)
check("mark", "same", "draft.md", "--ignore", "standing.txt", lines=2 + 2, megabytes=64)

# Each copy has another word changed, so each stretch between two changes is a phrase of its own,
# unless it spans more than 297 of them. The issues' text is 5 MB, and the list's is 260 MB.
passage = [f"w{number}" for number in range(3000)]
changes = range(5, len(passage), 10)
write_archive("edited", (passage[:at] + [f"x{at}"] + passage[at + 1 :] for at in changes))
rows = sum(len(changes) + 1 - spanned for spanned in range(298))
check_commands("edited", passage, rows, megabytes=64)

# A result that's saved isn't held in memory either.
for arguments, lines in (["list", "edited"], 1 + rows), (["mark", "edited", "draft.md"], 2 + rows):
    check(*arguments, "-o", "result.md", lines=0, megabytes=64)
    with open("result.md", "rb") as file:
        assert count_lines(file) == lines
