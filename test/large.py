#!/usr/bin/env python3
"""Runs the built program on twenty years of weekly issues, about two million words, and on an
archive with more different words than two bytes can number. It compares the whole list, and the
notes on several drafts, with a plain count. It does that again with 5,000 lines to ignore. It runs
in an empty folder."""
import collections
import itertools
import os
import random
import re
import subprocess

ISSUES = 20 * 52
SENTENCES_PER_ISSUE = 125

# Words are numbered as they come, and those after this many share the remaining two-byte codes.
OWN_CODES = 64_512
SHARED_CODES = 1024

rng = random.Random(1)
vocabulary = [
    "".join(rng.choices("abdefghilmnoprstuwy", k=2 + rank.bit_length() // 2)) + "x"
    for rank in range(40_000)
]
zipf = list(itertools.accumulate(1 / (rank + 2) for rank in range(len(vocabulary))))


def random_words(count):
    return rng.choices(vocabulary, cum_weights=zipf, k=count)


habits = [random_words(rng.randint(2, 9)) for _ in range(5000)]
habits += [habit + ["and"] + habit for habit in (random_words(3) for _ in range(500))]


def random_sentence():
    words = random_words(rng.randint(3, 24))
    if rng.random() < 0.4:
        at = rng.randint(0, len(words))
        words[at:at] = rng.choice(habits)
    return words


def random_issues(count):
    return [[random_sentence() for _ in range(SENTENCES_PER_ISSUE)] for _ in range(count)]


def write_archive(folder, issues):
    """Returns all of her words, with None after each sentence, and the issue that each is in."""
    os.mkdir(folder)
    words, issue_at = [], []
    for number, sentences in enumerate(issues, 1):
        with open(f"{folder}/{number}.md", "w") as file:
            for index, sentence in enumerate(sentences):
                file.write(" ".join(sentence).capitalize() + (". " if index % 5 else ".\n\n"))
                words += sentence + [None]
            file.write("\n\n> Said by somebody else.\n\n")
            file.write("<!-- footer -->\nThanks for reading this.\n")
        issue_at += [f"{number}.md"] * (len(words) - len(issue_at))
    return words, issue_at


def recurring(words):
    """Returns the length and starts of each phrase of 3 words or more that has 3 uses or more."""
    found, starts = [], range(len(words))
    for length in itertools.count(1):
        uses = collections.defaultdict(list)
        for start in starts:
            if words[start + length - 1] is not None:
                uses[tuple(words[start : start + length])].append(start)
        frequent = [group for group in uses.values() if len(group) >= 3]
        if not frequent:
            return found
        if length >= 3:
            found += [(length, group) for group in frequent]
        starts = sorted(start for group in frequent for start in group)


def reported(phrases):
    kept = []
    covering = collections.defaultdict(list)  # For each position, the kept uses that include it.
    for length, starts in reversed(phrases):
        around = (
            {index for index, end in covering.get(start, []) if start + length <= end}
            for start in starts
        )
        if set.intersection(*around):
            continue
        for start in starts:
            for at in range(start, start + length):
                covering[at].append((len(kept), start + length))
        kept.append((length, starts))
    return kept


def run(*arguments):
    """Returns what the command prints, and checks that it would save the same."""
    command = [os.environ["PROGRAM"], *arguments]
    printed = subprocess.check_output(command, timeout=30)
    assert subprocess.check_output([*command, "-o", "result.md"], timeout=30) == b""
    with open("result.md", "rb") as file:
        assert file.read() == printed
    return printed.decode()


def rows_of(words, issue_at, min_issues=1):
    """Returns the rows of the list, each as its count, its last issue and its phrase."""
    phrases = sorted(reported(recurring(words)), key=lambda p: (-len(p[1]), -p[0], p[1][0]))
    return [
        [str(len(starts)), issue_at[starts[-1]], " ".join(words[starts[0] : starts[0] + length])]
        for length, starts in phrases
        if len({issue_at[start] for start in starts}) >= min_issues
    ]


def check_list(folder, rows, *options):
    listed = [line.split(maxsplit=2) for line in run("list", folder, *options).splitlines()[1:]]
    for got, wanted in itertools.zip_longest(listed, rows):
        assert got == wanted, (got, wanted)


def without_standing(words, standing):
    left = list(words)
    for length in {len(phrase) for phrase in standing}:
        for start, stretch in enumerate(zip(*(words[at:] for at in range(length)))):
            if stretch in standing:
                left[start : start + length] = [None] * length
    return left


def marked_phrases(words, accepted):
    """Returns each run of the sentence's words that has a use outside the accepted phrases."""
    uses = [
        (start, end, " ".join(words[start:end]))
        for start, end in itertools.combinations(range(len(words) + 1), 2)
    ]
    spared = [(start, end) for start, end, phrase in uses if phrase in accepted]
    return {
        phrase
        for start, end, phrase in uses
        if not any(first <= start and end <= last for first, last in spared)
    }


def check_mark(folder, rows, sentences, *options, accepted=(), standing=()):
    """The draft has to come back with only marks added, and a note for each row that it uses."""
    draft = ". ".join(sentences) + "."
    with open("draft.md", "w") as file:
        file.write(draft + "\n")
    marked, _, *notes = run("mark", folder, "draft.md", *options).splitlines()
    assert re.sub(r"==(.+?)==\[[0-9,]+\]", r"\1", marked) == draft

    left = without_standing([w for s in sentences for w in s.split() + [None]], standing)
    used = {
        phrase
        for is_gap, words in itertools.groupby(left, lambda word: word is None)
        if not is_gap
        for phrase in marked_phrases(list(words), accepted)
    }
    assert sorted(note.split(" ", 1)[1] for note in notes) == sorted(
        f"{phrase}: {count} uses, last in {issue}"
        for count, issue, phrase in rows
        if phrase in used
    )


def check_ignoring(folder, words, issue_at, phrases, sentences):
    """Half of the lines are standing words, of which some are rare enough to share a code."""
    accepted = set(phrases[::8][:2500])
    standing = {tuple(phrase.split()[:4]) for phrase in phrases[3::8][:2400]}
    standing |= {(f"r{n}",) for n in range(0, 1600, 16)}
    lines = sorted(accepted) + ["standing: " + " ".join(phrase) for phrase in sorted(standing)]
    with open("ignore.txt", "w") as file:
        file.write("\n".join(itertools.islice(itertools.cycle(lines), 5000)))

    rows = rows_of(without_standing(words, standing), issue_at, min_issues=2)
    rows = [row for row in rows if row[2] not in accepted]
    assert len(rows) > 100
    options = "--ignore", "ignore.txt", "--min-issues", "2"
    check_list(folder, rows, *options)
    check_mark(folder, rows, sentences, *options, accepted=accepted, standing=standing)


def check_archive(folder, issues, opening):
    """Each draft begins with the sentences of `opening`. Returns the number of rows."""
    words, issue_at = write_archive(folder, issues)
    rows = rows_of(words, issue_at)
    check_list(folder, rows)
    phrases = [phrase for _, _, phrase in rows]
    check_mark(folder, rows, opening + phrases)

    # A short draft has only a little of the archive searched, unless --top is given.
    check_mark(folder, rows, opening + phrases[::100])
    check_mark(folder, rows[:1000], opening + phrases[::100], "--top", "1000")
    check_ignoring(folder, words, issue_at, phrases, opening + phrases)
    return len(rows)


assert check_archive("issues", random_issues(ISSUES), []) > 10_000

# The filler uses up the words' own codes, in the first issue and in each draft. So the rare words
# after it have to share codes, and would make false phrases if they were taken for each other.
filler = [[f"f{n}" for n in range(at, at + 10)] for at in range(0, OWN_CODES + 2000, 10)]
rare = [f"r{n}" for n in range(4 * SHARED_CODES)]
first = filler + [["by", "the", "way", word] for word in rare[::4] * 3]
for word in rare:
    first += [[word, "so", "to", "speak"], ["as", "it", word], ["so", word, "be"]]
issues = [first] + random_issues(64) + [[["by", "the", "way", word] for word in rare[::8]]]
assert check_archive("wide", issues, [" ".join(words) for words in filler]) > SHARED_CODES
