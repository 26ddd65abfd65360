// Where a standing footer begins and ends. blocks.stet and markup.stet share that job.
import random
import server/scenarios { CommandResult, run_command, write_file }
import ./commands {
  expect_only_her_words_marked, habit_note, habit_row, listed, marked_habit, one_habit,
  three_issues, with_files,
}
import ./helpers { pick, runs }

test "a footer is left out, up to its closing mark or the end of the issue" {
  expect runs("a <footer>b\n\nc</footer> d\n\n<FOOTER id=x>\ne") == "a | d"
  expect runs("a\n<!-- footer -->\nb <!-- c -->\n\nc\n<!--/Footer-->\nd\n<!--footer-->e") == "a | d"
  expect runs("a\n-- \nb\n\nc") == "a" and runs("a\r\n-- \r\nb") == "a"
}

test "a divider, or a footer's mark in code, doesn't begin a footer" {
  expect runs("a\n--\nb\n\n---\nc `<footer>` d\n```\n-- \n```\ne") == "a | b | c | d | e"
}

test "a closed footer is left out, however its tag is laid out" with scenarios {
  expect_only_her_words_marked(
    "<footer\n  class=\"small\"\n>\nAt the end of the day.\n</footer>\n\n"
  )
}

// Footers among quotations.

test "a footer's mark is seen right after a quotation" {
  quotation = each("> b", "\"b")
  mark = each("<footer>", "<!-- footer -->", "-- ")
  expect runs("a\n\n{quotation}\n{mark}\n\nc") == "a"
}

test "a footer inside another element is seen right after a block quotation" {
  expect runs("a\n> b\n<div><footer>\n\nc</footer></div>") == "a"
}

test "nothing in a footer is read, whatever comes before it or holds it" {
  before = each("", "\n", "> b\n", "> b\nb\n", "\"b\n", "'b\n", "- ", "<blockquote>b</blockquote>")
  holder = each("", "<div>", "<hr> ", "  <p><small>")
  mark = each("<footer>", "<FOOTER id=x>", "<!-- footer -->")
  expect runs("a\n{before}{holder}{mark}b\n\nb") == "a"
}

test "a footer's mark may be the first thing after a line's > marks" {
  mark = each("<!-- footer -->", "<footer>")
  expect runs("a\n\n> {mark}\n> b\n\nb") == "a"
}

test "a footer that's set off with > may have its tag's > on a later line" {
  expect runs("a\n\n> <footer\n  class=\"b\"\n>\n\nb") == "a"
}

test "the rest of a quotation doesn't count after a footer that's closed in it" {
  before = each("> ", "")
  expect runs("{before}<footer>b\n\nb\n\n> b</footer> c\nc\n\nd") == "d"
}

test "a footer that's set off with > isn't listed" with scenarios {
  footer = "> <!-- footer -->\n> Thanks for reading.\n\nUnsubscribe at any time.\n"
  with_files(three_issues("At the end of the day.\n\n{footer}"), () => {
    expect run_command("list issues") == listed([habit_row])
  })
}

test "a footer that's set off with > isn't marked" with scenarios {
  footer = "> <footer>Thanks for reading.\n\nAt the end of the day.\n\n"
    + "> Write to me.</footer> At the end of the day.\n\n"
  with_files(one_habit, () => {
    write_file("draft.md", "{footer}At the end of the day.\n")
    expect run_command("mark issues draft.md")
      == CommandResult { stdout: "{footer}{marked_habit}{habit_note}" }
  })
}

test "a footer's mark later in a > line, or a signature there, is only quoted" with scenarios {
  quotation = "> The <footer> element comes last.\n> -- \n> A reader in Leeds\n\n"
  with_files(three_issues("{quotation}For what it's worth.\n"), () => {
    expect run_command("list issues") == listed(["   3  3.md          for what it's worth"])
  })
}

const quote_prefixes: List<Text> = [
  "> ",
  ">",
  ">> ",
  "  > > ",
  ">\t",
  ">\u{a0}",
  "\u{3000}> ",
  "- > ",
  "1. * >",
]

const footer_marks: List<(Text, Text)> = [
  ("<footer>", "</footer>"),
  ("<FOOTER id=x>", "</Footer >"),
  ("<!-- footer -->", "<!-- /footer -->"),
  ("<!--Footer-->", "<!--/footer-->"),
]

// Returns a footer or a quotation. Any words that it has of her own are "hers".
fn footer_or_quotation(edit rng: random.Rng, is_last: Bool) -> Text {
  (opener, closer) = footer_marks[rng.below(footer_marks.size)]
  quoted = pick(edit rng, quote_prefixes)
  if rng.below(4) == 0 {
    return quoted + pick(edit rng, [
      "b {opener} b",
      "<div>{opener}",
      "<!-- b --> {opener}",
      "`{opener}`",
      "\\{opener}",
      closer,
      "-- ",
      "<!-- footers -->",
      "<footer-note>",
      "<code>",
      "<!--",
      "\u{a0}>",
    ])
  }

  var text = pick(edit rng, ["", quoted]) + opener + pick(edit rng, ["", "b"])
  for _ in 0..rng.below(4) {
    text.add("\n" + pick(edit rng, ["", ">", "b", "{quoted}b", "# b", "-- ", "```"]))
  }

  if is_last and rng.below(2) == 0 { return text + "\n\nb" }
  if rng.below(2) == 0 {
    return text + "\n\nb{closer}" + pick(edit rng, ["", " hers", "\nhers"])
  }

  text + "\n{quoted}b{closer}" + pick(edit rng, ["", " b", "\nb", " b\nb\n> b", " {opener}"])
}

test "just her own words are read, wherever footers begin and end among quotations" (seed: Int) {
  var rng = random.new(seed), text = ""
  for left in reverse 0..1 + rng.below(4) {
    text.add(pick(edit rng, ["", "hers\n", "> b\n", "> b\nb\n"]))
    passage = footer_or_quotation(edit rng, left == 0)
    text.add(passage + if left > 0 { "\n\nhers\n\n" } else { pick(edit rng, ["", "\n"]) })
  }

  typed = text.replace("\n", pick(edit rng, ["\n", "\r\n"]))
  expect (typed, runs(typed).replace(" | ", " "))
    == (typed, List.filled(text.count("hers"), "hers").join(" "))
}
