// Helpers for the tests that run the real main on a simulated machine.
import server/scenarios { CommandResult, main_host, run_command, write_file }
import ./main

// Each is a path and a text.
pub type Files = List<(Text, Text)>

pub fn with_files(files: Files, scene: fn()) {
  scenarios.run(main.main, autostart: false, () => {
    for (path, text) in files { write_file(path, text) }
    scene()
  })
}

// They're named from issues/1.md up.
pub fn issues_of(texts: [Str]) -> Files {
  List.filled_by(texts.size, index => ("issues/{index + 1}.md", "{texts[index]}"))
}

pub fn three_issues(text: Str) -> Files { issues_of([text, text, text]) }

pub const one_habit: Files = three_issues("At the end of the day.\n")
pub const habit_row = "   3  3.md          at the end of the day"
pub const marked_habit = "==At the end of the day==[1].\n"
pub const habit_note = "\n[1] at the end of the day: 3 uses, last in 3.md\n"

// The last four aren't issues.
pub const two_habits: Files = [
  ("issues/2.md", "At the end of the day, it rained. To be fair, it's June."),
  ("issues/9.txt", "To be fair, I left. To be fair! At the end of the day I slept."),
  ("issues/10.md", "It's fine at the end of the day. To be. Fair."),
  ("issues/notes.json", "to be fair"),
  ("issues/.9.md", "to be fair"),
  ("issues/.trash/1.md", "to be fair"),
  ("pictures/a.png", ""),
]

// These are enough for several cores, which share one vocabulary and finish in any order.
pub const many_issues: Files = List.filled_by(70, number => {
  ("issues/{number}.md", "Word{number / 3} and so on. In issue {number / 20}.")
})

pub fn table_of(rows: [Text]) -> Text { "uses  last used in  phrase\n{rows.join("\n")}\n" }

// A run that prints these rows, and gives no warning.
pub fn listed(rows: [Text]) -> CommandResult { CommandResult { stdout: table_of(rows) } }

pub fn all_files() -> Map<Text, List<u8>> {
  var files = Map<Text, List<u8>>()
  main_host().edit_disk(disk => files = disk.files)
  files
}

// The run has to fail with this message, and neither change nor make any file.
pub fn expect_refusal(command: Str, message: Str, input: [u8] = []) {
  before = all_files()
  expect run_command(command, input: input)
    == CommandResult { exit_code: 1, stderr: "pet-phrases: {message}\n" }
  expect all_files() == before
}

// The habit has to be marked after the passage, and nowhere in it.
pub fn expect_only_her_words_marked(passage: Str) {
  with_files(one_habit, () => {
    expect run_command("mark issues -", input: "{passage}At the end of the day.\n")
      == CommandResult { stdout: "{passage}{marked_habit}{habit_note}" }
  })
}
