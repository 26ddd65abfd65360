# Reviews

## 2027-01-09, at 9da4b91
### What was tried
- About 200 short texts with quotations, footers, markup and sentence ends, read by hand.
- 20,000 generated archives of odd words and marks. None panicked, `mark` always matched `mark` with a huge `--top`, FILE always matched the printed list, and a list that was copied into the ignore file always emptied the next.
- 100,000 repeats of each kind of mark, long repeated passages, 50,000 issues and a 1 GB result. None took over 3 s.
- `--output` with links, devices, odd names, a file size limit, too few descriptors, eight signals, two runs at once, and FILE replaced during a save. Archives with links, subfolders and odd names.

### Bugs
For the first three, each of three issues is `At the end of the day.`, and the line that's shown is the draft of `mark issues -`. All exit with 0 and give no warning. The same line in an issue is misread by `list` too.

**1. A closed quotation ends early, and the rest of it is counted and marked.** Nothing should be marked in any of these, since quotations don't count (SPEC.md, and rule 4 in NOTES.md). The program marks "at the end of the day" in each.

- It has an inch mark. Straight quotation marks around it do the same, and `2″` is read rightly. With this line as three issues, the list has "deep at the end of the day she said".

      “Sow them 2" deep at the end of the day,” she said.

- It has an inner quotation that begins with a sign or an ellipsis. `“five a bag”` is read rightly.

      “His sign said “$5 a bag” at the end of the day,” she said.
      “He wrote “…and so on” at the end of the day,” she said.

- It has a plural's apostrophe, and then a tag or code. The next single mark can only be a closing one, so NOTES.md says that the quotation runs up to it. `*very*` is read rightly.

      ‘The boys’ mother was <em>very</em> cross at the end of the day,’ she said.
      ‘The boys’ mother typed `ls` at the end of the day,’ she said.

- It has an apostrophe for a dropped letter, as in ol’ or o’. The same rule applies, and `walkin’` is read rightly.

      ‘Good ol’ Tom left at the end of the day,’ she said.

**2. Her own words between two closed quotations are lost.**

    I grew ‘Black Russian’ at the end of the day. Tom said “‘Sungold’ is best.”
    I grew ‘Black Russian’ at the end of the day. Then we had a cup o’ tea.

"At the end of the day" should be marked in both (rules 1 and 5). The mark after `Russian` should close its quotation, since the next single mark is an opening one in the first line, and an apostrophe in the second. The program marks nothing. With the first line as three issues, it says "No recurring phrases." `“the ‘Sungold’ is best.”` is read rightly.

**3. A footnote's number after a period joins two sentences,** as in text that's pasted from a web page.

    At the end of the day.1 Then we left.

The phrase should be marked. The period is after a word that's no abbreviation, and isn't inside a number or an address, so it ends the sentence (rule 2, and "Other rules"). The program marks nothing. With this line as three issues, it lists "at the end of the day.1 then we left". `day.[1]` and `day.¹` end the sentence.

**4. A Ctrl-C just after the save fails the run, with FILE replaced.** Run `list ARCHIVE -o FILE` on the archive of bench/make_load.py, watch for FILE to be replaced, and send one SIGINT at a random time in the next 3 ms. The exit code should be 0, since NOTES.md says that a Ctrl-C then comes too late, and a run that fails has to leave FILE as it was (rule 14). In 64 of 290 tries the signal killed the run, which a shell reports as 130. With `mark` on example/, it was 33 of 1,490. FILE had its full new size each time, and the moment is so short that a person would hardly ever hit it.

### For the owner to decide
README.md or NOTES.md names or allows each of these. Each was seen, and none gives a warning.

- **Should a draft be safe from `--output` when the run can't tell that it's one?** `cat draft.md | pet-phrases mark issues - -o draft.md` replaces it with the marked copy. `list issues -o draft.md` replaces it with the list, and its text is gone.
- **Should a result be refused if it would become an issue?** `mark issues draft.md -o issues/marked.md` works once. A phrase with 3 uses then has 5, since the note counts too, and was "last used in marked.md". The same command is then refused.
- **Should a piped draft that's in the archive count as an issue?** It does, so its own uses can make a habit, and a note can name the draft as the last issue.
- **Should these warn, since they lose her words?** A stray `-- ` line, and a footer that's closed by `<!-- end footer -->`, lose the rest of the issue. A stray `<!--` loses everything up to the next comment. ``It`s`` loses everything up to a later ``don`t`` in its paragraph.
- **Should these count as her words?** An indented quotation does, and so does a `>` line in a file with lone carriage returns. So does a quotation that both begins and ends like an apostrophe, such as `'Till the cows come home again'`.
- **Should these end a sentence?** A title with no blank line under it runs into the next line, and "I saw the Dr. He was kind" is one sentence.

## 2027-01-09, second review, at 2e447cc
The code is the same as in the review above, so its bugs and questions stand. The numbers carry on from it.

### What was tried
- About 140 short texts, read by hand: markup inside a word or beside a period, HTML that's laid out over several lines, fractions, titles, task lists, templates, emoji and other scripts.
- 2,000 generated archives with ignore files, against a separate count in Python. They had words typed in many ways, sentences of 3,000 words, and drafts of 70,000 different words. Every list and every note's count and issue agreed.
- 3,800 drafts that repeat two to four marks for 400,000 characters. None panicked or took over 2 s.
- Read-only and unreadable files and folders, with root's right to override permissions dropped. Closed and full standard streams, `-o /dev/stdout` into a file, huge option values, an ignore file with a byte-order mark, names that aren't UTF-8, and an issue that's cut short or replaced during the run. No bug turned up.

### Bugs
Unless other issues are given, each of three is `At the end of the day.`, and the text that's shown is the draft of `mark issues -`. All exit with 0, and give no warning unless that's said.

**5. A link or emphasis that ends inside a word splits it, so counts are wrong and a habit is missed.** These are the three issues:

    Over in Tom's back garden.
    Over in [Tom](https://example.com)'s back garden.
    Over in **Tom**'s back garden.

`list` should give "over in tom's back garden" with 3 uses, since a phrase carries on through emphasis and a link's text, and "Tom's" is one word (rule 1, and "Other rules"). It says "No recurring phrases." With the second line as all three, it lists "over in tom s back garden". `*well*-known` and `**A**t` are split too, and `standing: Tom's Garden Notes` misses `# **Tom**'s Garden Notes` (rule 11). Two tests expect such a split ("dune s end" and "you re b"), but neither README.md nor NOTES.md allows it.

**6. An inch mark after a fraction opens a quotation, and her words are lost.**

    Sow them ½". At the end of the day, thin them to 6".

The phrase should be marked, since an inch mark doesn't open a quotation ("Other rules", and rule 5). The program marks nothing, and with this line as three issues only "sow them" counts. `½”` does the same, while `1/2".` and `½" deep` are read rightly. Without the later `6"`, the words are still lost, with a warning of an unclosed quotation.

**7. A closed quotation or footer is counted and marked.** Nothing should be marked in any of these (rule 4). The program marks the phrase in each.

- Its tag's `>` is on a line of its own, as HTML formatters put it. `<footer` does the same. With the `>` at the end of the line above, it's read rightly.

      <blockquote
        class="pull"
      >
      At the end of the day.
      </blockquote>

- It carries on in the next `<p>`, with no blank line between them. With one, it's read rightly.

      <p>Tom said, “It rained.</p>
      <p>“At the end of the day,” he added.</p>

- Its single mark comes right after a highlight or an emoji. Double marks after `==` are read rightly.

      ==‘At the end of the day,’== Tom said.
      🌱‘At the end of the day,’ Tom said.

- It begins with an inner quotation. This is one more case of bug 1.

      ““Sungold” is best at the end of the day,” she said.

**8. A period that only shortens a word ends the sentence.** Each line is all three issues.

    Ask Rev. Green about it.
    The [U.S.](https://example.com) seed bank.
    The U.S. *seed* bank.

The first should list "ask rev green about it", since the period of a title such as "Dr." doesn't end a sentence. It lists "green about it". `Gov.`, `Sen.`, `Capt.` and `DR.` do the same, and `standing: Letters from Rev. Green` is refused as not one phrase. The other two should list "the u.s seed bank", as they do without the markup, since a lower-case letter comes next. They give "No recurring phrases."

**9. A task's tick or a footnote's number is counted as her word.** Three issues of `- [x] Water beans` list "x water beans", and should list nothing, since she wrote two words (rule 1). Three of `It rained.[1] We left early.` list "1 we left early", and should list "we left early".

**10. A closed quotation or link is reported as unclosed, and her words after it are lost.** Each should have the phrase marked and give no warning (rules 5 and 9). The program marks nothing, and warns of an unclosed quotation on line 1.

    *'See https://example.com'* at the end of the day.
    [Tom](https://example.com "Hello :)") left at the end of the day.
    “I never—”she paused—“said that.” At the end of the day.

### For the owner to decide
Each was seen, and none gives a warning.

- **Should a second `--ignore` add to the first, or be refused?** Only the last file is read, so the first one's standing words are counted.
- **Should a marked draft be recognized when it's marked again?** It gives `====At the end of the day==[1]==[1]`, and its old notes are marked too.
- **Should a whole row of the list work in the ignore file?** Pasted with its count and issue, it's taken as a phrase that matches nothing, so the row stays.
- **Should these end a sentence?** An emoji doesn't, even ❗, so "We won 🎉 Then we left" is one phrase. Nor does a line that begins with `–`, `a)` or an emoji as its bullet. Nor do the Greek question mark and the Tibetan །, though NOTES.md says "in any script".
- **Should a phrase carry on through `<small>`, `<s>`, `<font>` and `<sup>`?** They only style, but each stops it.
- **Should these count as her words?** A template's `{{ subscriber.first_name }}` does, and so do `[a]: pic.png` and text between ❝ and ❞.
- **Should these be issues?** A README.md in the archive is one, and so is a hard link such as latest.md, which counts its issue twice. A UTF-16 file with no byte-order mark isn't refused, and none of its words count.

## 2027-01-09, what's still open after the ticket "Wrong counts with no warning"
- **Fixed:** bugs 1, 2, 5, 7 and 10, and the part of 8 about "U.S." beside a link or emphasis. A straight inch mark still closes a straight quotation, as the ticket says.
- **Still open:** bugs 3, 4, 6 and 9, and the part of 8 about titles such as "Rev.". The ticket says that every other answer stays as it is.
- **Decided:** a result that would become an issue is refused, and so is a second `--ignore`. The other questions stand.
- **New:** a line of 150,000 list markers (`* * * … b`) takes over 5 s, as it did before.
