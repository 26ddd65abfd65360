# Notes

## Open questions
SPEC.md leaves these open. Each has the answer that the program gives today.

- **How is a quotation marked?** By quotation marks, a Markdown `>`, or `<blockquote>` or `<q>`.
- **How is a standing footer marked?** By `<footer>`, by `<!-- footer -->`, or by e-mail's signature line, `-- ` with its space. A footer with no mark counts as her prose, however often it's repeated.
- **How often is "recurring", and how long is a phrase?** Three uses and three words, unless she asks for others. Uses in one issue count separately.
- **What is "inside one reported longer phrase"?** A single longer phrase has to hold every use of the shorter one, at any place in it. So "on and on" is hidden by "on and on and on", though their counts differ. A phrase whose uses are split between two longer phrases is listed.
- **Which issue is the last?** The last by its path in the archive, with numbers compared by value. File times and dates in the text are ignored.
- **Is a hidden phrase marked in a draft?** No. The draft is marked with the phrases that the list shows.

## Rules that must always hold
1. Every count is exactly the number of times that I wrote the phrase, and no recurring phrase is missed.
2. No phrase runs from one sentence into the next, or across something that was left out.
3. A phrase is hidden when, and only when, every use of it is inside one longer phrase on the list.
4. What I quoted, and my standing footers, are never counted or marked.
5. Every listed phrase in my draft is marked, and its note names the last issue that really used it.
6. My files are never changed, and the marked draft is my draft with nothing but marks added.
7. Memory doesn't balloon when a long passage is repeated.
