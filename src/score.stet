// How well a term matches a place. README.md has the sum, so a change here changes the API.
import ./words { Word }

// The kinds of text that a place has.
pub table Kind | points: Int {
  body         | 0
  heading      | 300
  title        | 600
}

// How much of a word a term is.
pub table Fit | points: Int {
  prefix      | 0
  whole_part  | 100
  whole_word  | 200
}

pub fn Fit.of(term: [Char], word: Word) -> Fit {
  if word.whole == term { return :whole_word }
  if word.parts.any(part => part == term) { :whole_part } else { :prefix }
}

// A match in one text, which has `words` words, of which `matching` match. `Match {}` is no match.
pub data Match { kind: Kind = :body, fit: Fit = :prefix, matching: Size = 0, words: Size = 0 }

pub fn Match.score(self) -> Int {
  // Any match in a title is above any in a heading, and that above any in the body.
  claim @kind.points <= result < @kind.points + 300

  share = if @kind is :body { min(1000 * @matching / (@words + 100), 99) } else { 99 / @words }
  @kind.points + @fit.points + share
}

// Adds another match in the same place, which keeps that of its best text. A place has one body, so
// the matches there add up. In a title or a heading, their count makes no difference.
pub fn Match.add(edit self, other: Match) {
  claim @kind.points == max(old @kind.points, other.kind.points)

  if @kind is :body and other.kind is :body {
    fit = if other.fit.points > @fit.points { other.fit } else { @fit }
    self = Match { ..other, fit, matching: @matching + other.matching }
  } else if other.score() > @score() {
    self = other
  }
}
