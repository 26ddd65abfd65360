# Notes

## Open questions
SPEC.md leaves these open. Each has the answer that the program gives today.

- **How is a quotation marked?** By quotation marks, a Markdown `>`, or `<blockquote>` or `<q>`.
- **How is a standing footer marked?** By `<footer>`, by `<!-- footer -->`, or by e-mail's signature line, `-- ` with its space. A footer with no mark counts as her prose, however often it's repeated.
- **How often is "recurring", and how long is a phrase?** Three uses and three words, unless she asks for others. Uses in one issue count separately.
- **What is "inside one reported longer phrase"?** A single longer phrase has to hold every use of the shorter one, at any place in it. So "on and on" is hidden by "on and on and on", though their counts differ. A phrase whose uses are split between two longer phrases is listed.
- **Which issue is the last?** The last by its path in the archive, with numbers compared by value. File times and dates in the text are ignored.
- **Is a hidden phrase marked in a draft?** No. The draft is marked with the phrases that the list shows.
- **Should she be warned when something isn't closed?** She isn't. A stray `<code>`, `<!--`, code fence or `-- ` leaves out the rest of its issue. A stray quotation mark, or an apostrophe that isn't known, as in 'round, leaves out the rest of its paragraph.
- **Is a `.txt` issue Markdown too?** Yes. So a line with no punctuation at its end, such as a sign-off or an item after an emoji, runs on into the next. Her own line right under a `>` line is part of that quotation. A wrapped line that happens to begin with "- " or "40. " is a list item, which ends any quotation that it's in. A lone carriage return isn't a line break.
- **Is an indented block code?** No, it's her prose, since plain text indents its paragraphs.
- **Can "Dr." end a sentence?** No, so a phrase can run on after "Mulholland Dr.". Otherwise one would stop at every title.
- **How long may one word said over and over take?** As long as it takes. The time grows with the square of the length, so 60,000 times in one sentence is about half a minute.

## Rules that must always hold
1. Every count is exactly the number of times that I wrote the phrase, and no recurring phrase is missed.
2. No phrase runs from one sentence into the next, or across something that was left out.
3. A phrase is hidden when, and only when, every use of it is inside one longer phrase on the list.
4. What I quoted, and my standing footers, are never counted or marked.
5. Every listed phrase in my draft is marked, and its note names the last issue that really used it.
6. My files are never changed, and the marked draft is my draft with nothing but marks added.
7. Memory doesn't balloon when a long passage is repeated.

## Other rules
- Words match whatever their case, their kind of apostrophe or hyphen, or how an accent was typed. Phrases are shown in lower case, with ß as ss, and without the punctuation between their words.
- "Don't", "well-known", "1,000", "3.5" and "example.com" are each one word. So is an unbroken run of a script that has no spaces.
- A sentence ends at a period, a question or exclamation mark or an ellipsis, in any script, and with its paragraph, heading, list item, footnote or table cell. Commas, colons, semicolons, dashes and single line breaks don't end one.
- The period of a title such as "Dr.", or of "e.g.", "i.e.", "vs." or "cf.", doesn't end a sentence. That of "etc.", "U.S." and a few others does, unless a lower-case letter, a comma, a colon or a semicolon comes next. Any other period after a word does, even an initial's.
- A phrase carries on through emphasis and a link's text. It stops at a quotation, code, a bare address, a picture, a comment or an HTML tag that isn't just styling. A bare address has `://`, or begins with `www.` and has a path.
- An HTML entity, or a mark after a backslash, counts as the character that it shows. So `&quot;` marks a quotation, and `\<footer>` isn't a tag.
- A quotation mark that isn't closed runs to the end of its paragraph, and so does a `>`. A code fence, a comment or a skipped HTML element that isn't closed runs to the end of the issue.
- If a footer is closed on a `>` line, the rest of that quotation doesn't count, wherever the footer began. For one that began on a `>` line, that also goes for a line right under a `>` line, which is part of the quotation.
- Front matter is YAML or TOML at the top of an issue. If one of its lines could only be prose, all of it is read as prose.
- A line of tildes is a divider, and not a code fence, unless it has three or four of them with text on the next line, or names a language.
- An inch mark doesn't open a quotation. A single mark that could be an apostrophe, as in 'tis, '90s or the dogs' dinner, is judged by the next one. If that can only be a closing mark, the quotation runs up to it. Otherwise 'tis and '90s open nothing, and dogs' closes an open quotation.
- Uses may overlap, so "ha ha ha" has two of "ha ha".
- The list is in order of uses, then of length, and then of first use. `--top` cuts it after the hiding is done.
- Phrases that share a word in a draft share one mark, with a note for each. A draft with no listed phrase is printed unchanged.
- A draft isn't counted as an issue, even if it's in the archive, unless it comes through a pipe, which doesn't say what file it's from.
- In the archive, names that begin with a period are skipped. Symbolic links are skipped with a warning.
- An issue that can't be read, or isn't UTF-8, stops the run, since the counts would be wrong without it. So does an archive with no issues, or with over 4 billion words and sentences.
