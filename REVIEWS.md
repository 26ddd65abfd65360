# Reviews

## 2027-01-09, at 9da4b91
### What was tried
- About 200 short texts with quotations, footers, markup and sentence ends, read by hand.
- 20,000 generated archives of odd words and marks. None panicked, `mark` always matched `mark` with a huge `--top`, FILE always matched the printed list, and a list that was copied into the ignore file always emptied the next.
- 100,000 repeats of each kind of mark, long repeated passages, 50,000 issues and a 1 GB result. None took over 3 s.
- `--output` with links, devices, odd names, a file size limit, too few descriptors, eight signals, two runs at once, and FILE replaced during a save. Archives with links, subfolders and odd names.

### Bugs
For the first three, each of three issues is `At the end of the day.`, and the line that's shown is the draft of `mark issues -`. All exit with 0 and give no warning. The same line in an issue is misread by `list` too.

**1. A closed quotation ends early, and the rest of it is counted and marked.** Nothing should be marked in any of these, since quotations don't count (SPEC.md, and rule 4 in NOTES.md). The program marks "at the end of the day" in each.

- It has an inch mark. Straight quotation marks around it do the same, and `2″` is read rightly. With this line as three issues, the list has "deep at the end of the day she said".

      “Sow them 2" deep at the end of the day,” she said.

- It has an inner quotation that begins with a sign or an ellipsis. `“five a bag”` is read rightly.

      “His sign said “$5 a bag” at the end of the day,” she said.
      “He wrote “…and so on” at the end of the day,” she said.

- It has a plural's apostrophe, and then a tag or code. The next single mark can only be a closing one, so NOTES.md says that the quotation runs up to it. `*very*` is read rightly.

      ‘The boys’ mother was <em>very</em> cross at the end of the day,’ she said.
      ‘The boys’ mother typed `ls` at the end of the day,’ she said.

- It has an apostrophe for a dropped letter, as in ol’ or o’. The same rule applies, and `walkin’` is read rightly.

      ‘Good ol’ Tom left at the end of the day,’ she said.

**2. Her own words between two closed quotations are lost.**

    I grew ‘Black Russian’ at the end of the day. Tom said “‘Sungold’ is best.”
    I grew ‘Black Russian’ at the end of the day. Then we had a cup o’ tea.

"At the end of the day" should be marked in both (rules 1 and 5). The mark after `Russian` should close its quotation, since the next single mark is an opening one in the first line, and an apostrophe in the second. The program marks nothing. With the first line as three issues, it says "No recurring phrases." `“the ‘Sungold’ is best.”` is read rightly.

**3. A footnote's number after a period joins two sentences,** as in text that's pasted from a web page.

    At the end of the day.1 Then we left.

The phrase should be marked. The period is after a word that's no abbreviation, and isn't inside a number or an address, so it ends the sentence (rule 2, and "Other rules"). The program marks nothing. With this line as three issues, it lists "at the end of the day.1 then we left". `day.[1]` and `day.¹` end the sentence.

**4. A Ctrl-C just after the save fails the run, with FILE replaced.** Run `list ARCHIVE -o FILE` on the archive of bench/make_load.py, watch for FILE to be replaced, and send one SIGINT at a random time in the next 3 ms. The exit code should be 0, since NOTES.md says that a Ctrl-C then comes too late, and a run that fails has to leave FILE as it was (rule 14). In 64 of 290 tries the signal killed the run, which a shell reports as 130. With `mark` on example/, it was 33 of 1,490. FILE had its full new size each time, and the moment is so short that a person would hardly ever hit it.

### For the owner to decide
README.md or NOTES.md names or allows each of these. Each was seen, and none gives a warning.

- **Should a draft be safe from `--output` when the run can't tell that it's one?** `cat draft.md | pet-phrases mark issues - -o draft.md` replaces it with the marked copy. `list issues -o draft.md` replaces it with the list, and its text is gone.
- **Should a result be refused if it would become an issue?** `mark issues draft.md -o issues/marked.md` works once. A phrase with 3 uses then has 5, since the note counts too, and was "last used in marked.md". The same command is then refused.
- **Should a piped draft that's in the archive count as an issue?** It does, so its own uses can make a habit, and a note can name the draft as the last issue.
- **Should these warn, since they lose her words?** A stray `-- ` line, and a footer that's closed by `<!-- end footer -->`, lose the rest of the issue. A stray `<!--` loses everything up to the next comment. ``It`s`` loses everything up to a later ``don`t`` in its paragraph.
- **Should these count as her words?** An indented quotation does, and so does a `>` line in a file with lone carriage returns. So does a quotation that both begins and ends like an apostrophe, such as `'Till the cows come home again'`.
- **Should these end a sentence?** A title with no blank line under it runs into the next line, and "I saw the Dr. He was kind" is one sentence.
