// Words, their parts and prefixes, and the shards that those belong in. A browser takes words from
// what's typed in the same way, though it doesn't divide them, so a change here changes the API.
import unicode

// A word, a term or a shard's key. Digits and combining marks count as letters.
pub type Letters = List<Char>

pub const min_term_size = 3

// The prefixes of a word take space by the square of its length, so a longer one is cut.
pub const max_word_size = 128

// A word in lower case. If it's divided, as "readFile" is, `parts` has those that are long enough
// to have a term.
pub data Word { whole: Letters, parts: List<Letters> }

// Returns the words of `text` that are long enough to have a term, in order.
pub fn words_in(text: Str) -> List<Word> {
  claim every word in result { 3 <= word.whole.size <= 128 }

  var words = List<Word>(), word = Letters()
  for char in "{unicode.nfc(text.replace(soft_hyphen, ""))} ".chars {
    if is_letter(char) or (is_mark(char) and not word.is_empty()) {
      if word.size < max_word_size { word.push(char) }
    } else {
      if word.size >= min_term_size { words.push(Word(word)) }
      word.clear()
    }
  }

  words
}

fn Word.new(written: [Char]) -> Word {
  whole = written.map(char => fold(char))
  var parts = List<Letters>(), start = 0
  for end in 1..written.size + 1 {
    if end == written.size or begins_part(written, end) {
      if min_term_size <= end - start < whole.size { parts.push(copy whole[start..end]) }
      start = end
    }
  }

  Word { whole, parts }
}

// A part begins at a capital that follows a small letter or a digit, as in "utf8Decode", or that's
// between a capital and a small letter, as in "XMLHttp".
fn begins_part(written: [Char], at: Size) -> Bool {
  if unicode.category(written[at]) is not :uppercase_letter { return false }
  match unicode.category(written[at - 1]) {
    :lowercase_letter | :decimal_number => true
    :uppercase_letter =>
      written.get(at + 1) is some(next) and unicode.category(next) is :lowercase_letter
    else => false
  }
}

const soft_hyphen = "\u{ad}"

fn is_letter(char: Char) -> Bool {
  unicode.is_letter(char)
    or unicode.category(char) is :decimal_number | :letter_number | :other_number
}

fn is_mark(char: Char) -> Bool {
  unicode.category(char) is :nonspacing_mark | :spacing_mark | :enclosing_mark
}

// A sigma that ends what's been typed so far may be in the middle of the word that's meant.
fn fold(char: Char) -> Char {
  if char == 'ς' { 'σ' } else { unicode.lower_char(char) }
}

// The spec's rule: a term is a prefix of its word or part, and has at least three letters.
spec fn is_term_of(term: [Char], word: [Char]) -> Bool {
  3 <= term.size <= word.size and word[..term.size] == term
}

// A term matches a word if it's a prefix of that word or of one of its parts.
pub spec fn Word.has_term(self, term: [Char]) -> Bool {
  is_term_of(term, @whole) or any part in @parts { is_term_of(term, part) }
}

// Returns the key of each shard that has terms of this word. A key may be repeated.
pub fn Word.keys(self) -> List<Letters> {
  claim every key: Letters { result.has(key) == (key.size == 3 and @has_term(key)) }

  var keys: List<Letters> = [copy key_of(@whole)]
  for part in @parts { keys.push(copy key_of(part)) }

  keys
}

// Returns the terms that match this word in one shard. Each is there once, however many of the
// parts it matches.
pub fn Word.terms_under(self, key: [Char]) -> Set<Letters> {
  claim every term: Letters { result.has(term) == (has_key(term, key) and @has_term(term)) }

  var terms = Set<Letters>()
  if key_of(@whole) == key { terms.extend(terms_of(@whole)) }
  for part in @parts {
    if key_of(part) == key { terms.extend(terms_of(part)) }
  }

  terms
}

// Returns the terms that find a word or a part, shortest first.
fn terms_of(word: [Char]) -> List<Letters> {
  claim every term: Letters { result.has(term) == is_term_of(term, word) }

  var terms = List<Letters>()
  for size in min_term_size..word.size + 1 { terms.push(copy word[..size]) }
  terms
}

// The spec's rule: a term belongs in the shard that its first three letters name.
pub spec fn has_key(term: [Char], key: [Char]) -> Bool { term.size >= 3 and term[..3] == key }

// Returns the key of the shard that holds a term, or all the prefixes of a word or a part.
fn key_of(term: [Char]) -> [Char] {
  require term.size >= min_term_size

  term[..min_term_size]
}

// Returns whether some word could begin with these letters, and so whether they name a shard.
pub fn is_key(letters: [Char]) -> Bool {
  letters.size == min_term_size
    and is_letter(letters[0])
    and letters.all(char => (is_letter(char) or is_mark(char)) and fold(char) == char)
}

pub spec fn letters_of(text: Str) -> [Char] { text.chars.remaining() }

pub fn text_of(letters: [Char]) -> Text {
  claim letters_of(result) == letters

  var text = ""
  for letter in letters { text.push_char(letter) }

  text
}
