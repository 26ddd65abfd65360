// Gives each word a number, from 1 up, in the order that they first come.
import ./interner { Interner }
import ./spellings { Spelling, max_spellings, no_spelling }
import ./words

// A word that a reader couldn't number. If it's long, it has `no_spelling`.
pub data NewWord { key: Text, spelling: Spelling }

// The new words' numbers, and the spellings that the reader doesn't have yet.
pub data Lesson { numbers: List<u32>, spellings: List<Spelling> }

pub type Vocabulary {
  keys: Interner,             // The boundary's key is empty.
  spellings: List<Spelling>,  // The first spelling of each number, as far as a table can hold.
}

pub fn Vocabulary.new() -> Vocabulary {
  var keys = Interner.new()
  _ = keys.intern("")
  Vocabulary { keys, spellings: [no_spelling] }
}

// `known` is how many spellings the reader has.
pub fn Vocabulary.learn(edit self, new_words: [NewWord], known: Size) -> Lesson {
  var numbers = List<u32>()
  for word in new_words {
    number = @keys.intern(word.key)
    numbers.push(number)
    if number == @spellings.size and number < max_spellings { @spellings.push(word.spelling) }
  }

  Lesson { numbers, spellings: @spellings[known..].list() }
}

// Returns all that it has learned, and can't be used again.
pub fn Vocabulary.finish(edit self) -> Vocabulary {
  Vocabulary { keys: replace(edit @keys, Interner.new()), spellings: [] }
}

// Counts the boundary too.
pub fn Vocabulary.size(self) -> Size { @keys.size() }

// Returns none if the word has no number.
pub fn Vocabulary.find(self, word: Str) -> u32? { @keys.find(words.key(word)) }

pub inline fn Vocabulary.key_of(self, number: u32) -> [u8] { @keys.at(number) }
