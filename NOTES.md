# Notes

## Open questions
None.

## Rules that must always hold
1. Every count is exactly the number of times that I wrote the phrase, and no recurring phrase is missed, unless I've accepted it or it's in too few issues.
2. No phrase runs from one sentence into the next, or across something that was left out.
3. A phrase is hidden when, and only when, every use of it is inside one longer phrase that's on the list, or would be if I hadn't accepted it.
4. What I quoted, and my standing footers, are never counted or marked, and my own words after a quotation are.
5. Every use of a listed phrase in my draft is marked, unless it lies wholly inside one use of an accepted phrase, and its note names the last issue that really used it.
6. My files are never changed, apart from a FILE that I give to `--output` and that the run doesn't read. The marked draft is my draft with nothing but marks added.
7. Memory doesn't balloon when a long passage is repeated.
8. Whenever my words are left out because something other than a footer wasn't closed, I'm told where, unless the quotation carries on in the next paragraph.
9. A file in which everything is closed gives no such warning.
10. Before `--top` cuts the list, accepting a phrase takes off just its own row, and raising `--min-issues` just the rows of phrases in fewer issues. Neither ever adds a row or changes a count.
11. No word in a use of standing words is counted or marked, and none of my other words is lost.
12. Any phrase that I copy from the list into the ignore file is gone from the next list.
13. After a run that succeeds, FILE holds exactly the bytes that would have been printed.
14. A run that fails leaves FILE as it was, or doesn't make it, and leaves no other file behind.
15. A count is the same whichever of my letters I link or emphasize.
16. Saving a result never changes what that archive lists next.

## Other rules
- Uses in one issue count separately.
- To hide a phrase, a single longer one has to hold every use of it, at any place in it. So "on and on" is hidden by "on and on and on", though their counts differ. A phrase whose uses are split between two longer phrases is listed.
- The last issue is the last by its path in the archive, with numbers compared by value. File times and dates in the text are ignored.
- A draft is marked with the phrases that the list shows, so a hidden phrase isn't marked.
- Words match whatever their case, their kind of apostrophe or hyphen, or how an accent was typed. Phrases are shown in lower case, with ß as ss, and without the punctuation between their words.
- "Don't", "well-known", "1,000", "3.5" and "example.com" are each one word. So is an unbroken run of a script that has no spaces. A period before an accented letter doesn't join, so "fin.été" is two sentences, however its accents were typed.
- A sentence ends at a period, a question or exclamation mark or an ellipsis, in any script, and with its paragraph, heading, list item, footnote or table cell. Commas, colons, semicolons, dashes and single line breaks don't end one.
- The period of a title such as "Dr.", or of "e.g.", "i.e.", "vs." or "cf.", doesn't end a sentence. That of "etc.", "U.S." and a few others does, unless a lower-case letter, a comma, a colon or a semicolon comes next. Any other period after a word does, even an initial's.
- Emphasis, `~~`, a styling tag or a link doesn't split a word, or change what a period or a quotation mark beside it means. So `**Tom**'s` is one word, in an issue, a draft or the ignore file.
- A phrase carries on through emphasis and a link's text. It stops at a quotation, code, a bare address, a picture, a comment or an HTML tag that isn't just styling. A bare address has `://`, or begins with `www.` and has a path.
- An HTML entity, or a mark after a backslash, counts as the character that it shows. So `&quot;` marks a quotation, and `\<footer>` isn't a tag.
- A `>` runs to the end of its paragraph, so her own line right under a `>` line is part of that quotation.
- An unclosed quotation gives one warning, at its outermost mark. To carry it on, the very next thing has to be a paragraph, and not a heading, a list item, a table row, a rule or a `>` line. That paragraph's mark may follow an indent, emphasis, `==`, a link's bracket, `<p>`, a styling tag or a closing tag. The apostrophe of 'Tis isn't such a mark.
- `<p>` and `</p>` end a quotation's paragraph as a blank line does, unless its next mark closes it.
- A later comment closes a stray `<!--`, as in HTML, so the words between them are left out with no warning. The exception is `<!-- footer -->`, or the footer would be counted. There the stray one is unclosed.
- A `<code>` or `<!--` that's left open between quotation marks gives a warning, since it loses her own words after the quotation too. It also hides the closing mark, so the quotation gives one as well.
- A long quotation may carry on with any kind of mark. So a stray 'round gives no warning if the next paragraph begins with a double mark.
- A warning names an element by its tag in lower case, an issue as the list does, and a draft as it was given. Front matter counts toward the line's number. Warnings come before the output, and a run that fails may not give them.
- If a footer is closed on a `>` line, the rest of that quotation doesn't count, wherever the footer began. For one that began on a `>` line, that also goes for a line right under a `>` line, which is part of the quotation.
- Front matter is YAML or TOML at the top of an issue. If one of its lines could only be prose, all of it is read as prose.
- A line of tildes is a divider, and not a code fence, unless it has three or four of them with text on the next line, or names a language.
- An inch mark doesn't open a quotation. A straight mark right after a digit or a fraction only closes one that a straight mark opened.
- An inner quotation may begin with a sign, an ellipsis, an emoji or code, and may be the first thing in the outer one.
- A single mark that could be an apostrophe, as in 'tis, '90s, the dogs' dinner, ol' or o', is judged by the next one that isn't in code, a tag or an address. If that can only be a closing mark, the quotation runs up to it. Otherwise 'tis and '90s open nothing, and dogs' closes an open quotation.
- Uses may overlap, so "ha ha ha" has two of "ha ha".
- The list is in order of uses, then of length, and then of first use. `--top` cuts it last, after the hiding, `--ignore` and `--min-issues`.
- Phrases that share a word in a draft share one mark, with a note for each. A draft with no listed phrase is printed unchanged.
- A draft that's in the archive isn't counted as an issue, and its warnings aren't among the archive's, unless it comes through a pipe, which doesn't say what file it's from.
- Each line of the ignore file is read by itself, as Markdown. So a list item's marker, a heading's `#` after `standing:`, and a sentence's closing mark are no part of its phrase.
- A line of the ignore file may have a link, since a phrase carries on through a link's text. It's refused for just the things that stop a phrase, which include a bare address and a tag such as `<h1>`.
- Space around a line of the ignore file is dropped first, so an indented `#` or `standing:` means what it would at the margin.
- The list spells a few rare words in a way that an issue wouldn't be read, such as "ʼn" for "ŉ". A line of the ignore file that's spelled just as the list would spell a phrase means that phrase too, and isn't refused.
- The ignore file is read first, so a refused line is all that's reported.
- In the archive, names that begin with a period are skipped. Symbolic links are skipped with a warning.
- An issue that can't be read, or isn't UTF-8, stops the run, since the counts would be wrong without it. So does an archive with no issues, or with over 4 billion words and sentences.
- A FILE that's replaced keeps its permissions, and one that's a symbolic link stays a link to the new text. A FILE that's read-only, or in a read-only folder, can't be written. A pipe or a device is written as the output comes.
- Once FILE has been replaced, the run succeeds. A Ctrl-C then comes too late, and a disk that then fails to make the change last gives a warning.
