// Gives each word a number, from 1 up, in the order that they first come.
import ./interner { Interner }
import ./spellings { Known, Spelling }
import ./words

// A word that a reader couldn't number. `spelling` is none if it's too long to have one.
pub data NewWord { key: Text, spelling: Spelling? }

// The new words' numbers, and the spellings that the reader hasn't been told of yet.
pub data Lesson { numbers: List<u32>, spellings: List<Known> }

pub type Vocabulary {
  keys: Interner,          // The boundary's key is empty.
  spellings: List<Known>,  // In the order that they came. One may be here twice.
}

pub fn Vocabulary.new() -> Vocabulary {
  var keys = Interner.new()
  _ = keys.intern("")
  Vocabulary { keys, spellings: [] }
}

// `told` is how many spellings the reader has had in its earlier lessons.
pub fn Vocabulary.learn(edit self, new_words: [NewWord], told: Size) -> Lesson {
  var numbers = List<u32>()
  for word in new_words {
    number = @keys.intern(word.key)
    numbers.push(number)
    if word.spelling is some(spelling) { @spellings.push(Known { spelling, number }) }
  }

  Lesson { numbers, spellings: @spellings[told..].list() }
}

// Returns all that it has learned, and can't be used again.
pub fn Vocabulary.finish(edit self) -> Vocabulary {
  Vocabulary { keys: replace(edit @keys, Interner.new()), spellings: [] }
}

// Returns none if the word has no number.
pub fn Vocabulary.find(self, word: Str) -> u32? { @keys.find(words.key(word)) }

pub inline fn Vocabulary.key_of(self, number: u32) -> [u8] { @keys.at(number) }
