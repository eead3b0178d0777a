// Words, their prefixes and the shard that they belong in. A browser does the same to what's typed,
// as README.md shows, so a change here is a change to the API.
import unicode

// A word, a term or a shard's key. Digits and combining marks count as letters.
pub type Letters = List<Char>

pub const min_term_size = 3

// The prefixes of a word take space by the square of its length, so a longer one is cut.
pub const max_word_size = 128

// Returns the words of `text` that are long enough to have a term, in order and in lower case.
pub fn words_in(text: Str) -> List<Letters> {
  claim every word in result { 3 <= word.size <= 128 }

  var words = List<Letters>(), word = Letters()
  for char in "{unicode.nfc(text.replace(soft_hyphen, ""))} ".chars {
    if is_letter(char) or (is_mark(char) and not word.is_empty()) {
      if word.size < max_word_size { word.push(fold(char)) }
    } else {
      if word.size >= min_term_size { words.push(copy word) }
      word.clear()
    }
  }

  words
}

const soft_hyphen = "\u{ad}"

fn is_letter(char: Char) -> Bool {
  unicode.is_letter(char)
    or unicode.category(char) is :decimal_number | :letter_number | :other_number
}

fn is_mark(char: Char) -> Bool {
  unicode.category(char) is :nonspacing_mark | :spacing_mark | :enclosing_mark
}

// A sigma that ends what's been typed so far may be in the middle of the word that's meant.
fn fold(char: Char) -> Char {
  if char == 'ς' { 'σ' } else { unicode.lower_char(char) }
}

// The spec's rule: a term is a prefix of its word, and has at least three letters.
pub spec fn is_term_of(term: [Char], word: [Char]) -> Bool {
  3 <= term.size <= word.size and word[..term.size] == term
}

// Returns the terms that find `word`, shortest first.
pub fn terms_of(word: [Char]) -> List<Letters> {
  claim every term: Letters { result.has(term) == is_term_of(term, word) }

  var terms = List<Letters>()
  for size in min_term_size..word.size + 1 { terms.push(copy word[..size]) }
  terms
}

// The spec's rule: a term belongs in the shard that its first three letters name.
pub spec fn has_key(term: [Char], key: [Char]) -> Bool { term.size >= 3 and term[..3] == key }

// Returns the key of the shard that holds a term, or all the terms of a word.
pub fn key_of(term: [Char]) -> [Char] {
  require term.size >= min_term_size

  term[..min_term_size]
}

// Returns whether some word could begin with these letters, and so whether they name a shard.
pub fn is_key(letters: [Char]) -> Bool {
  letters.size == min_term_size
    and is_letter(letters[0])
    and letters.all(char => (is_letter(char) or is_mark(char)) and fold(char) == char)
}

pub spec fn letters_of(text: Str) -> [Char] { text.chars.remaining() }

pub fn text_of(letters: [Char]) -> Text {
  claim letters_of(result) == letters

  var text = ""
  for letter in letters { text.push_char(letter) }

  text
}
