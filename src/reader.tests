import random
import ./spellings
import ./word_list { boundary }
import ./words

const window_bytes = 64 * window_rows

// The plain version works out the key of each word, every time that it's used.
fn plain_numbers(text: Str, edit keys: Map<Text, u32>) -> List<u32> {
  var numbers = List<u32>()
  prose.each_token(text, token => numbers.push(match token {
    :word(span) => keys.get_or_insert(words.key(text[span.start..span.end]), u32(keys.size + 1))
    :stop => boundary
  }))

  numbers
}

// Two readers take turns at the texts.
fn expect_plain_numbers(texts: [Text]) {
  var readers = [Reader.new(), Reader.new()], known = Vocabulary.new(), keys = Map<Text, u32>()
  for index, text in texts {
    var numbers = List<u32>()
    readers[index % 2].read(
      text,
      (new_words, told) => known.learn(new_words, told),
      more => numbers.extend(more),
    )
    expect numbers == plain_numbers(text, edit keys)
  }
}

test "any texts get the plain version's numbers" (texts: List<Text>) { expect_plain_numbers(texts) }

test "thousands of words, short and long, get the plain version's numbers" {
  var rng = random.new(1)
  pieces: List<Text> = [" ", " ", ". ", "a", "A", "b", "é", "É", "e\u{301}", "'s", "’s", "1234567"]
  expect_plain_numbers(List.filled_by(4, _ => {
    List.filled_by(20_000, _ => pieces[rng.below(pieces.size)]).join("")
  }))
}

test "a word may cross the edge of a window, or end there" {
  for size in [1, 7, 8, 9, 15, 16, 17, 56, 57, 64, 65, 200] {
    for before_edge in [0, 1, size - 1, size, size + 1] {
      word = "w".repeat(size)
      text = " ".repeat(window_bytes - before_edge) + word
      expect_plain_numbers([text, "{text}. {word}x {word}", text])
    }
  }
}

test "a window may have a token at every byte" { expect_plain_numbers(["a|".repeat(window_bytes)]) }

test "an entity's case counts where it changes the letter" {
  expect_plain_numbers(["&Aopf; &aopf; &Eacute; &eacute; é", "&aopf; &Aopf; É"])
}

// A reader relies on this when it looks up a word by its spelling in lower case.
test "the case of an ASCII letter doesn't change a key, whatever accent follows it" {
  for code in 0x300..0x370 {
    accent = Char.of(u32(code)) else panic("it's a character")
    for letter in 'A'..='Z' {
      word = "{Char(letter)}{accent}"
      expect words.key(word) == words.key(word.lower_ascii())
    }
  }
}

test "words still get their numbers when the table is full" {
  set_time_limit(120s)
  many = List.filled_by(spellings.max_spellings + 100, index => "w{index}").join(" ")
  expect_plain_numbers([many, "w65600 w1 x w65534 w65535 w65536", "x w65535 W65600 w65534"])
}
