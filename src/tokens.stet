// Splits a message into numbers, known words and everything else.
//
// Korean runs its words together, and its number words are also ordinary syllables. So a run of
// letters is only taken apart if all of it is known: 보증금은천만원 is, and 천호동 isn't.
import printf
import unicode
import ./endings
import ./numerals { Numeral }
import ./vocabulary { Vocabulary, Word }

pub type Kind =
  | number(Numeral?)  // A malformed one holds none.
  | word(Word)
  | unknown
  | contact  // A link or a phone number
  | mark

// `gap` is the white space before the token.
pub data Token { gap: Text, text: Text, kind: Kind }

// Part of a number, or a whole token.
type Piece { end: Int, kind: Kind }

type Script = latin | other_letter | digit | not_word

fn script(c: Char) -> Script {
  if c is 'a'..='z' | 'A'..='Z' { return :latin }
  if c is '0'..='9' { return :digit }
  if unicode.is_letter(c) { :other_letter } else { :not_word }
}

fn is_numeric(c: Char) -> Bool {
  c is '0'..='9' or numerals.is_unit_word(c) or numerals.digit_word(c) is not none
}

// Each list has an item for each position. The two flags say that a number with digits in it ends
// there, and differ in how far back they look: the 오천 in 2억 오천 only has digits across a space.
type Splitter {
  chars: List<Char>,
  has_digits_since_space: List<Bool>,
  has_digits_across_spaces: List<Bool>,
  known: List<Piece?>,  // The known piece that begins here, if the rest of its run is known
}

// The text has a space on either side.
fn Splitter.char(self, at: Int) -> Char { @chars.get(at) else ' ' }

fn Splitter.is_break(self, at: Int) -> Bool {
  script(@char(at)) == :not_word or script(@char(at)) != script(@char(at - 1))
}

fn Splitter.can_end_at(self, at: Int) -> Bool { @is_break(at) or @known[at] is not none }

fn Splitter.is_number_word(self, at: Int) -> Bool {
  before = @char(at - 1)
  c = @char(at)
  after = @char(at + 1)

  // 만 also means "only".
  if c == '만' {
    return is_numeric(before) or is_numeric(after) or after == '원'
  }

  if numerals.is_unit_word(c) { return true }
  digit = numerals.digit_word(c) else return false
  if numerals.is_unit_word(after) { return true }
  if numerals.is_unit_word(before) { return not endings.is_always_one(before, c) }

  // 칠평 is an area, but 삼평 and 사평 are places.
  after == '평' and digit >= 5
}

// Whether the syllables on either side of this position belong together. 일반전세 has no 반전세 in
// it, and 전세계약 has no 전세계.
fn Splitter.is_inside_word(self, at: Int) -> Bool {
  ["일반", "초반", "중반", "후반", "기준", "표준", "수준", "계약", "대단", "대학"].any(
    word => word == "{@char(at - 1)}{@char(at)}"
  )
}

fn Splitter.word_fits(self, word: Word, at: Int, end: Int) -> Bool {
  // A one-letter zero is never the start of a longer word.
  claim if result and word is :zero and end == at + 1 { @is_break(end) }

  // 무 also begins 무관 and 무선, whose other syllables are words of their own.
  if word is :zero and end == at + 1 { return @is_break(end) }

  // With a space, the 반 in 반 전세 has to be a word of its own, as it isn't in 동반 전세.
  if word is :lease_with_rent and @char(at + 1) == ' ' and script(@char(at - 1)) != :not_word {
    return false
  }

  // 전세 is found even inside a longer word, since a rent could be made up if it were missed.
  if @text(at, end).contains("전세") {
    return word is :label(_) or not (@is_inside_word(at) or @is_inside_word(end))
  }

  // The 이 that begins 이삼억 is a digit, since a particle never begins a word.
  begins_word = @is_break(at) and not @has_digits_since_space[at]
  if word is :particle and begins_word and not @is_break(end) and is_numeric(@char(end)) {
    return false
  }

  // After a number, 원룸, 주차 and 대출 aren't 원, 주 and 대, whatever follows them.
  if @has_digits_since_space[at]
      and end > at + 1
      and word is :filler | :utility(_) | :label(:other_sum) {
    return true
  }

  if word is not (:counter(_) | :won) { return @can_end_at(end) }
  if @has_digits_since_space[at] { return script(@char(at)) != :latin or @is_break(end) }
  (@is_break(at) or is_numeric(@char(at - 1))) and @can_end_at(end)
}

fn Splitter.is_ending(self, at: Int) -> Bool {
  if not @has_digits_across_spaces[at] { return false }
  next: Kind? = if @known.get(at + 1) is some(some(piece)) { piece.kind } else { none }
  endings.is_split_off(@char(at - 1), @char(at), @char(at + 1), next)
}

// Needs `known` to be filled in for every later position.
fn Splitter.find_known(self, at: Int, vocabulary: Vocabulary) -> Piece? {
  longest = vocabulary.matches(@chars[at..])
    .filter(((size, word)) => @word_fits(word, at, at + size))
    .last()
  if longest is some((size, word)) and (size > 1 or not @is_number_word(at)) {
    return Piece { end: at + size, kind: :word(word) }
  }

  is_eok = @char(at) == '억' and @has_digits_since_space[at]
  if not (is_eok or (@is_number_word(at) and @can_end_at(at + 1))) { return none }
  Piece { end: at + 1, kind: if @is_ending(at) { :word(:particle) } else { :number(none) } }
}

fn Splitter.new(text: Str, vocabulary: Vocabulary) -> Splitter {
  chars = text.char_list()
  var since_space: List<Bool> = [false], across_spaces: List<Bool> = [false]
  since_space.reserve(chars.size)
  across_spaces.reserve(chars.size)
  for at, c in chars {
    since_space.push(c.is_digit() or (since_space[at] and is_numeric(c)))
    is_inner_space = c == ' '
      and (chars.get(at - 1) is some('천' | '만' | '억') or chars.get(at + 1) is some('만' | '억'))
    across_spaces.push(c.is_digit() or (across_spaces[at] and (is_numeric(c) or is_inner_space)))
  }

  known = List<Piece?>.filled(chars.size, none)
  var splitter = Splitter {
    chars,
    has_digits_since_space: since_space,
    has_digits_across_spaces: across_spaces,
    known,
  }

  for at in reverse 0..splitter.chars.size {
    splitter.known[at] = splitter.find_known(at, vocabulary)
  }

  splitter
}

fn Splitter.digits_end(self, from: Int) -> Int {
  var at = from
  loop {
    while @char(at).is_digit() { at += 1 }
    var digits_after = 0
    while @char(at + 1 + digits_after).is_digit() { digits_after += 1 }
    is_inside = match @char(at) {
      '.' => digits_after > 0
      ',' => digits_after == 3
      else => false
    }

    if not is_inside { return at }
    at += 1
  }
}

// An unknown word stops short of a label that ends its run, as in 망원동전세.
fn Splitter.unknown_end(self, from: Int) -> Int {
  var at = from + 1
  while not @is_break(at) {
    if @known[at] is some(piece)
        and piece.end - at > 1
        and piece.kind is :word(:label(_) | :lease_with_rent | :neutral) {
      break
    }

    at += 1
  }

  at
}

fn Splitter.is_link(self, at: Int) -> Bool {
  ["http://", "https://", "www."].any(start => {
    @char(at) is 'h' | 'w' and @text(at, min(at + start.size, @chars.size)) == start
  })
}

// The end of the phone number that begins here, such as 010 1234 5678, 02)123-4567 or
// +82-10-1234-5678.
fn Splitter.phone_end(self, from: Int) -> Int? {
  var at = from + 1
  if @char(from) == '+' and @char(from + 1) == '8' and @char(from + 2) == '2' {
    at = @after_separator(from + 3)
    if @char(at) == '0' { at += 1 }
  } else if @char(from) != '0' {
    return none
  }

  // An area's or a carrier's code, an exchange and a line, which may be run together
  var sizes = List<Int>()
  while sizes.size < 3 and @char(at) is '0'..='9' {
    start = at
    while @char(at) is '0'..='9' { at += 1 }
    sizes.push(at - start)
    if sizes is [8..=10] | [1..=3, 7..=8] | [1..=3, 3..=4, 4] { return at }

    // No exchange begins with 0, so in 03 010-1234-5678 the phone number begins later.
    if sizes.size == 1 and @char(at) == ' ' and @char(at + 1) == '0' { return none }
    at = @after_separator(at)
  }

  none
}

fn Splitter.after_separator(self, at: Int) -> Int {
  if @char(at) is '-' | '.' | ' ' | ')' { at + 1 } else { at }
}

fn Splitter.piece(self, at: Int) -> Piece {
  if @is_link(at) {
    size = @chars[at..].find_where(c => c.is_space()) else @chars.size - at
    return Piece { end: at + size, kind: :contact }
  }

  if @phone_end(at) is some(end) { return Piece { end, kind: :contact } }
  if @known[at] is some(piece) { return piece }
  match script(@char(at)) {
    :digit => Piece { end: @digits_end(at), kind: :number(none) }
    :latin | :other_letter => Piece { end: @unknown_end(at), kind: :unknown }
    :not_word => Piece { end: at + 1, kind: :mark }
  }
}

fn Splitter.text(self, from: Int, to: Int) -> Text {
  var text = ""
  for c in @chars[from..to] { text.push_char(c) }
  text
}

fn is_invisible(c: Char) -> Bool { c is '\u{200b}' | '\u{feff}' }

pub fn is_blank(text: Str) -> Bool { text.chars.all(c => c.is_space() or is_invisible(c)) }

// Turns each line break into LF. It takes bytes, since one line may be damaged and the rest sound.
pub fn with_plain_breaks(text: [u8]) -> List<u8> {
  text.replace("\r\n", "\n").replace("\r", "\n").replace("\u{2028}", "\n").replace("\u{2029}", "\n")
}

// Phones and Macs can send Hangul in pieces, full-width digits and odd spaces.
pub fn normalize(text: Str) -> Text {
  var normal = ""
  for c in unicode.nfc(unicode.trim(text)).chars {
    if c.is_space() {
      normal.push(' ')
    } else if c is '！'..='～' {
      normal.push_char(Char(u8(Int(c) - Int('！') + Int('!'))))
    } else if not is_invisible(c) {
      normal.push_char(c)
    }
  }

  printf.replace_control_chars(normal)
}

// A number holds the value of its own text, and of nothing beside it.
pub spec fn holds_own_value(token: Token) -> Bool {
  if token.kind is :number(numeral) { numeral == numerals.read(token.text) }
}

// White space at the end of the text is dropped.
pub fn split(text: Str, vocabulary: Vocabulary) -> List<Token> {
  claim every token in result { holds_own_value(token) }

  splitter = Splitter(text, vocabulary)
  var tokens = List<Token>(), gap_start = 0, at = 0
  while at < splitter.chars.size {
    if splitter.char(at).is_space() {
      at += 1
      continue
    }

    var piece = splitter.piece(at)
    if piece.kind is :number(_) {
      while piece.end < splitter.chars.size {
        next = splitter.piece(piece.end)
        if next.kind is not :number(_) { break }
        piece.end = next.end
      }

      piece.kind = :number(numerals.read(splitter.text(at, piece.end)))
    }

    tokens.push(Token {
      gap: splitter.text(gap_start, at),
      text: splitter.text(at, piece.end),
      kind: piece.kind,
    })

    at = piece.end
    gap_start = at
  }

  tokens
}

// The tokens of one message. Looking past either end finds an empty mark.
pub data Message { tokens: List<Token> }

pub fn Message.kind(self, at: Int) -> Kind { @tokens.get(at)?.kind else :mark }

pub fn Message.text(self, at: Int) -> Str {
  if @tokens.get(at) is some(token) { token.text } else { "" }
}

// Whether the token touches the one before it.
pub fn Message.is_attached(self, at: Int) -> Bool {
  at > 0 and @tokens.get(at) is some(token) and token.gap.is_empty()
}

// Some tokens, each with the white space before it.
pub spec fn spelled(tokens: [Token]) -> [u8] {
  tokens.flat_map(token => token.gap.bytes + token.text.bytes)
}

pub fn Message.written(self, from: Int, to: Int) -> Text {
  require 0 <= from < to <= @tokens.size
  claim @tokens[from].gap + result == spelled(@tokens[from..to])

  var text = ""
  for index, token in @tokens[from..to] {
    invariant if index == 0 {
      text == ""
    } else {
      @tokens[from].gap + text == spelled(@tokens[from..to][..index])
    }

    if index > 0 { text.add(token.gap) }
    text.add(token.text)
  }

  text
}
