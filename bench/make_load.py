"""Writes the tuning load: python3 bench/make_load.py FOLDER [ISSUES]

FOLDER/issues gets 10,400 Markdown issues of about 2,000 words each, and FOLDER/draft.md is one more.
The words are made up, but they're spread as English words are."""
import itertools
import os
import random
import sys

rng = random.Random(1)

COMMON = """the of and to a in I that it is was for you on with as but this be have at not my we
are they from or so by one had all what there an if can about out up just like more when it’s
don’t been will would some your time no do which their them me than then how into because people
I’m our now only other get think know really even very much way things that’s first week over
back good new make also after most where didn’t still going little something never I’ve""".split()
SYLLABLES = [
    start + vowel + end
    for start in ["", *"b c d f g h l m n p r s t v w st pr ch th sh tr".split()]
    for vowel in "a e i o u a e i o ea ou".split()
    for end in ["", "", "", "", *"n r s t l ng".split()]
]


def make_vocabulary():
    words = dict.fromkeys(COMMON)
    while len(words) < 60_000:
        syllables = rng.choice([1, 2, 2, 2, 3] if len(words) < 2000 else [2, 2, 2, 3, 3, 4])
        word = "".join(rng.choices(SYLLABLES, k=syllables))
        kind = rng.random()
        if kind < 0.01:
            word += "’s"
        elif kind < 0.02:
            word += "-" + rng.choice(SYLLABLES)
        elif kind < 0.06:
            word = word.capitalize()
        elif kind < 0.063:
            word += "é"
        elif kind < 0.07:
            word = str(rng.randrange(3000))
        words[word] = None
    return list(words)


def zipf(count, shift):
    return list(itertools.accumulate(1 / (rank + shift) for rank in range(count)))


def drawn(items, weights):
    while True:
        yield from rng.choices(items, cum_weights=weights, k=10_000)


vocabulary = make_vocabulary()
words = drawn(vocabulary, zipf(len(vocabulary), 1.7))


def some_words(count):
    return list(itertools.islice(words, count))


everyday = drawn([some_words(rng.randint(2, 4)) for _ in range(30_000)], zipf(30_000, 20))
habits = drawn([some_words(rng.randint(3, 8)) for _ in range(300)], zipf(300, 10))


def sentence(size):
    parts = []
    while len(parts) < size:
        parts += next(everyday) if rng.random() < 0.12 else [next(words)]
    del parts[size:]
    if rng.random() < 0.08:
        habit = next(habits)
        at = rng.randint(0, max(0, size - len(habit)))
        parts[at : at + len(habit)] = habit
    parts[0] = parts[0][0].upper() + parts[0][1:]
    for _ in range(size // 9):
        at = rng.randrange(len(parts) - 1)
        parts[at] = parts[at].rstrip(",") + ","
    return parts


def prose():
    parts = sentence(rng.randint(5, 30))
    kind, at = rng.random(), rng.randrange(len(parts) - 2)
    if kind < 0.05:
        parts[at] = "[" + parts[at]
        parts[at + 2] += f"](https://example.com/{next(words)}/{rng.randrange(9999)})"
    elif kind < 0.09:
        parts[at] = "“" + parts[at]
        parts[min(at + 6, len(parts) - 1)] += "”"
    elif kind < 0.11:
        parts[at] = "*" + parts[at] + "*"
    return " ".join(parts) + rng.choice("........?!")


def issue(number):
    blocks, size = [f"# Issue {number}: {' '.join(sentence(5))}"], 0
    while size < 2030:
        kind = rng.random()
        if kind < 0.1:
            block = "## " + " ".join(sentence(rng.randint(3, 7)))
        elif kind < 0.2:
            block = "\n".join("- " + prose() for _ in range(rng.randint(2, 5)))
        elif kind < 0.26:
            block = "> " + " ".join(prose() for _ in range(rng.randint(1, 3)))
        else:
            block = " ".join(prose() for _ in range(rng.randint(2, 7)))
        blocks.append(block)
        size += len(block.split())
    footer = "Thanks for reading. If you liked this, [tell a friend](https://example.com/share)."
    return "\n\n".join(blocks) + f"\n\n<!-- footer -->\n{footer}\n<!-- /footer -->\n"


folder = sys.argv[1]
count = int(sys.argv[2]) if len(sys.argv) > 2 else 10_400
os.makedirs(f"{folder}/issues")
for number in range(1, count + 2):
    name = f"issues/issue-{number}.md" if number <= count else "draft.md"
    with open(f"{folder}/{name}", "w", encoding="utf-8") as file:
        file.write(issue(number))
