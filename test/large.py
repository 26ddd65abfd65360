#!/usr/bin/env python3
"""Runs the built program on twenty years of weekly issues, about two million words, and compares
its whole list with a plain count. It runs in an empty folder."""
import collections
import itertools
import os
import random
import subprocess

ISSUES = 20 * 52
SENTENCES_PER_ISSUE = 125

rng = random.Random(1)
vocabulary = [
    "".join(rng.choices("abdefghilmnoprstuwy", k=2 + rank.bit_length() // 2)) + "x"
    for rank in range(40_000)
]
zipf = list(itertools.accumulate(1 / (rank + 2) for rank in range(len(vocabulary))))


def random_words(count):
    return rng.choices(vocabulary, cum_weights=zipf, k=count)


habits = [random_words(rng.randint(2, 9)) for _ in range(5000)]
habits += [habit + ["and"] + habit for habit in (random_words(3) for _ in range(500))]


def random_sentence():
    words = random_words(rng.randint(3, 24))
    if rng.random() < 0.4:
        at = rng.randint(0, len(words))
        words[at:at] = rng.choice(habits)
    return words


def write_archive():
    """Returns all of her words, with None after each sentence, and the issue that each is in."""
    os.mkdir("issues")
    words, issue_at = [], []
    for number in range(1, ISSUES + 1):
        with open(f"issues/{number}.md", "w") as file:
            for index in range(SENTENCES_PER_ISSUE):
                sentence = random_sentence()
                file.write(" ".join(sentence).capitalize() + (". " if index % 5 else ".\n\n"))
                words += sentence + [None]
            file.write("\n\n> Said by somebody else.\n\n<!-- footer -->\nThanks for reading this.\n")
        issue_at += [f"{number}.md"] * (len(words) - len(issue_at))
    return words, issue_at


def recurring(words):
    """Returns the length and starts of each phrase of 3 words or more that has 3 uses or more."""
    found, starts = [], range(len(words))
    for length in itertools.count(1):
        uses = collections.defaultdict(list)
        for start in starts:
            if words[start + length - 1] is not None:
                uses[tuple(words[start : start + length])].append(start)
        frequent = [group for group in uses.values() if len(group) >= 3]
        if not frequent:
            return found
        if length >= 3:
            found += [(length, group) for group in frequent]
        starts = sorted(start for group in frequent for start in group)


def reported(phrases):
    kept = []
    covering = collections.defaultdict(list)  # For each position, the kept uses that include it.
    for length, starts in reversed(phrases):
        around = (
            {index for index, end in covering.get(start, []) if start + length <= end}
            for start in starts
        )
        if set.intersection(*around):
            continue
        for start in starts:
            for at in range(start, start + length):
                covering[at].append((len(kept), start + length))
        kept.append((length, starts))
    return kept


def run(*arguments):
    command = [os.environ["PROGRAM"], *arguments]
    return subprocess.run(command, check=True, capture_output=True, text=True, timeout=30).stdout


words, issue_at = write_archive()
phrases = sorted(reported(recurring(words)), key=lambda p: (-len(p[1]), -p[0], p[1][0]))
expected = [
    [str(len(starts)), issue_at[starts[-1]], " ".join(words[starts[0] : starts[0] + length])]
    for length, starts in phrases
]
assert len(expected) > 10_000
listed = [line.split(maxsplit=2) for line in run("list", "issues").splitlines()[1:]]
for got, wanted in itertools.zip_longest(listed, expected):
    assert got == wanted, (got, wanted)

# A draft that has every listed phrase gets a note for each of them.
with open("draft.md", "w") as file:
    file.write(". ".join(phrase for _, _, phrase in expected) + ".\n")
notes = [line.split(" ", 1)[1] for line in run("mark", "issues", "draft.md").splitlines()[2:]]
assert sorted(notes) == sorted(
    f"{phrase}: {count} uses, last in {issue}" for count, issue, phrase in expected
)

# A short draft has only a little of the archive searched, and gets the same notes for its phrases.
sentences = [phrase for _, _, phrase in expected[::100]]
with open("draft.md", "w") as file:
    file.write(". ".join(sentences) + ".\n")
draft = " " + " . ".join(sentences) + " "
notes = [line.split(" ", 1)[1] for line in run("mark", "issues", "draft.md").splitlines()[2:]]
assert sorted(notes) == sorted(
    f"{phrase}: {count} uses, last in {issue}"
    for count, issue, phrase in expected
    if f" {phrase} " in draft
)
