// Tells the writer where her words are left out because something wasn't closed.

pub type Opener = comment | code_fence | quotation | element(name: Text)

// `at` is the position of the opener in its document.
pub data Unclosed { opener: Opener, at: Int }

pub data Warning { file: Text, line: Int, opener: Opener }

// Returns a warning for each of them. They have to be in the order of the text.
pub fn locate(file: Str, text: [u8], unclosed: [Unclosed]) -> List<Warning> {
  claim result.size == unclosed.size
    and every index, warning in result { warning.is_about(file, text, unclosed[index]) }

  var warnings = List<Warning>(), line = 1, counted = 0
  for next in unclosed {
    invariant 0 <= counted <= text.size and line == 1 + text[..counted].count(byte => byte == '\n')

    line += text[counted..next.at].count(byte => byte == '\n')
    counted = next.at
    warnings.push(Warning { file, line, opener: next.opener })
  }

  warnings
}

spec fn Warning.is_about(self, file: Str, text: [u8], unclosed: Unclosed) -> Bool {
  @file == file
    and @opener == unclosed.opener
    and 0 <= unclosed.at <= text.size
    and @line == 1 + text[..unclosed.at].count(byte => byte == '\n')
}

pub fn Warning.message(self) -> Text {
  name = match @opener {
    :comment => "comment"
    :code_fence => "code fence"
    :quotation => "quotation"
    :element(tag) => "<{tag}>"
  }

  lost = if @opener is :quotation { "paragraph" } else { "file" }
  "{@file}:{@line}: unclosed {name}, so the rest of the {lost} is left out"
}

// `mark` gives this in place of the archive's warnings, if it has any.
pub fn summary(in_archive: [Warning]) -> Text? {
  if in_archive.is_empty() { return none }
  "unclosed in the archive: {in_archive.size} (list shows where)"
}
