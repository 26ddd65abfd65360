# Notes

## Open questions
None.

## Rules that must always hold
Where the program falls short of a rule on this page, the rule stands, and the line points to README.md's Limits.

1. Every count is exactly the number of times that I wrote the phrase, whichever of my letters I link or emphasize. No recurring phrase is missed, unless I've accepted it or it's in too few issues. (See Limits, on `[x]` and `a*b`.)
2. No phrase runs from one sentence into the next, or across something that was left out. (See Limits, on `day.1 Then`.)
3. A phrase is hidden when, and only when, every use of it is inside one longer phrase that's on the list, or would be if I hadn't accepted it.
4. What I quoted, and my standing footers, are never counted or marked, and my own words after a quotation are. (See Limits, "Quoted words are counted".)
5. Every use of a listed phrase in my draft is marked, unless it lies wholly inside one use of an accepted phrase, and its note names the last issue that really used it. The marked draft is my draft with nothing but marks added.
6. My files are never changed, apart from a FILE that I give to `--output` and that the run doesn't read. Saving a result never changes what that archive lists next. (See Limits, on a draft that's piped in.)
7. Memory doesn't balloon when a long passage is repeated.
8. Whenever my words are left out because something other than a footer wasn't closed, I'm told where, unless the quotation carries on in the next paragraph. A file in which everything is closed gives no such warning. (See Limits, "Her own words go missing".)
9. Before `--top` cuts the list, accepting a phrase takes off just its own row, and raising `--min-issues` just the rows of phrases in fewer issues. Neither ever adds a row or changes a count. Any phrase that I copy from the list into the ignore file is gone from the next list.
10. No word in a use of standing words is counted or marked, and none of my other words is lost.
11. After a run that succeeds, FILE holds exactly the bytes that would have been printed. A run that fails leaves FILE as it was, or doesn't make it, and leaves no other file behind. (See Limits, on Ctrl-C.)

## Other rules

### The list and the marks
- Uses in one issue count separately, and may overlap, so "ha ha ha" has two of "ha ha".
- A phrase may be hidden at any place in the longer one. So "on and on" is hidden by "on and on and on", though their counts differ. A phrase whose uses are split between two longer phrases is listed.
- The list is in order of uses, then of length, and then of first use. Phrases are shown in lower case, with ß as ss, and without the punctuation between their words.
- A draft is marked with just the phrases that the list shows, and nothing is marked that lies wholly inside one use of an accepted phrase. Phrases that share a word share one mark, with a note for each.

### The archive
- Issues are in order of their paths, with numbers compared by value. File times and dates in the text are ignored.
- Names that begin with a period are skipped, and symbolic links are skipped with a warning. The run's draft and ignore file aren't issues, and give none of the archive's warnings. (See Limits, on a piped draft.)
- An issue that can't be read, or isn't UTF-8, stops the run, since the counts would be wrong without it. So does an archive with no issues, or with over 4 billion words and sentences. (See Limits, on UTF-16.)

### Words and sentences
- Words match whatever their case, their kind of apostrophe or hyphen, or how an accent was typed. An HTML entity, or a mark after a backslash, counts as the character that it shows. So `&quot;` marks a quotation, and `\<footer>` isn't a tag.
- "Don't", "well-known", "1,000", "3.5" and "example.com" are each one word, and so is an unbroken run of a script that has no spaces. A period before an accented letter doesn't join, so "fin.été" is two sentences.
- A sentence ends at a period, a question or exclamation mark or an ellipsis, in any script, and with its paragraph, heading, list item, footnote or table cell. Commas, colons, semicolons, dashes and single line breaks don't end one. (See Limits, on Greek and Tibetan.)
- The period of a title such as "Dr.", or of "e.g.", "i.e.", "vs." or "cf.", doesn't end a sentence. That of "etc.", "U.S." and a few others does, unless a lower-case letter, a comma, a colon or a semicolon comes next. Any other period after a word does, even an initial's. (See Limits, on "Rev.".)

### Markup
- Emphasis, `~~`, a styling tag or a link doesn't split a word, stop a phrase, or change what a period or a quotation mark beside it means. So `**Tom**'s` is one word. `==` parts two words. A single `*` between digits isn't emphasis, and nor is a single `_` between letters or digits.
- Brackets are only a link if `(…)` or `[…]` comes next. A linked number at a word's end is a footnote's, but after a digit only if it leads to a `#` or a reference.
- A phrase stops at a quotation, code in backticks or a fence, a bare address, a picture, a comment or a tag that isn't just styling. A bare address has `://`, or begins with `www.` and has a path. (See Limits, on `<small>`.)
- Front matter is YAML or TOML at the top of an issue. If one of its lines could only be prose, all of it is read as prose. So is an indented block.
- A line of tildes is a divider, and not a code fence, unless it has three or four of them with text on the next line, or names a language.

### Quotations and footers
- **Opening.** An inch mark doesn't open a quotation. (See Limits, on `½".`.) A single mark after `==` or emphasis is judged by what's before that. After an emoji it opens if text comes right after it, but not the end of a contraction, as in `🌱's`.
- **Inside one.** A mark with a space before it and text right after it begins an inner quotation. That may start with a sign, an ellipsis, an emoji or code, and may be the first thing in the outer one. With a space after it too, the mark closes, unless it can only open, as `«` does. A straight mark after a dash or a tag only begins an inner one if a word comes next. After a digit or a fraction, it only closes one that a straight mark opened.
- **Apostrophes.** A single mark that could be an apostrophe, as in 'tis, '90s, dogs', ol' or o', is judged by the next one that isn't in code, a tag or an address. If that can only be a closing mark, the quotation runs up to it. Otherwise 'tis and '90s open nothing, and dogs' closes an open quotation.
- **Unclosed.** A quotation ends with its paragraph, heading, list item or table row. `<p>` and `</p>` end a paragraph as a blank line does, unless the quotation's next mark closes it. It gives one warning, at its outermost mark, unless it carries on.
- **Carrying on.** The very next thing has to be a paragraph that begins with a quotation mark of any kind, and not a heading, a list item, a table row, a rule or a `>` line. So a stray 'round gives no warning if a double mark comes next. The mark may follow an indent, emphasis, `==`, a link's bracket, `<p>`, a styling tag or a closing tag. The apostrophe of 'Tis isn't such a mark.
- **A `>` line** is quoted to the end of its paragraph, so her own line right under it is too. But the `>` ends a tag from the lines above if that's laid out as HTML is, with an `=` in it or its name at the end of a line, for instance. Under `x<b` or `x <b and y`, it begins a quotation.
- **A footer in a `>` line** begins only if `<!-- footer -->` or `<footer>` is the first thing after the `>` marks. Later in the line it's only quoted, and so is `> -- `. If any footer is closed on a `>` line, the rest of that quotation doesn't count. For one that began on a `>` line, that also goes for a line right under a `>` line.

### Warnings
- `list` gives all of the archive's warnings, in the order of the issues and their lines. `mark` gives the draft's, and then a count of the archive's, if it has any. They come before the output, don't depend on the options, and change neither standard output nor the exit code. A run that fails may not give them.
- A warning has the line where the thing opens, counting any front matter. It names an element by its tag in lower case, an issue as the list does, and a draft as it was given.
- Nothing inside a footer, code, a comment, a `>` quotation or other markup that's left out gives a warning. A `<code>` or `<!--` that's left open between quotation marks does, and it hides the closing mark, so the quotation gives one as well.
- `<!-- footer -->` doesn't close a stray `<!--` as another comment would, or the footer would be counted. There the stray one is unclosed.

### The ignore file
- A second `--ignore` is a wrong command line.
- Each line is read by itself, as an issue would be, once the space around it is dropped, and may be of any length. So a list item's marker, a heading's `#` after `standing:`, and a sentence's closing mark are no part of its phrase.
- A line is refused as "not one phrase" if it has no words, a second sentence, or anything that stops a phrase, such as a bare address or `<h1>`. The file is read first, so that line is all that's reported.
- The list spells a few rare words in a way that an issue wouldn't be read, such as "ʼn" for "ŉ". A line that's spelled just as the list would spell a phrase means that phrase too, and isn't refused.

### Saving
- FILE is refused by whatever path or link it's named. Its folder isn't made, and warnings still go to standard error.
- A FILE that's replaced keeps its permissions, and one that's a symbolic link stays a link to the new text. A FILE that's read-only, or in a read-only folder, can't be written. A pipe or a device is written as the output comes.
- A Ctrl-C leaves FILE as it was, until FILE has been replaced. After that the run succeeds, and a disk that then fails to make the change last gives a warning. (See Limits, on Ctrl-C.)
