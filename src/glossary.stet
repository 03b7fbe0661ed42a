// Replaces an office's shorthand with the standard words that it stands for.
import unicode
import ./runs
import ./tokens { Kind, Message, Token }
import ./vocabulary { Vocabulary }

const built_in: [u8] = embed "glossary.txt"

pub table Problem | message: LogLine {
  not_an_entry    | "expected SHORTHAND = MEANING"
  no_letter       | "a shorthand needs a letter in it"
  repeated        | "an earlier line defines this shorthand"
}

pub data BadEntry { line_number: Int, problem: Problem }

pub type Glossary { standard: Vocabulary, with_shorthand: Vocabulary }

// The built-in glossary
pub fn Glossary.new() -> Glossary {
  var glossary = Glossary { standard: Vocabulary(), with_shorthand: Vocabulary() }
  glossary.add(built_in.utf8_lossy()) catch _ { panic("the built-in glossary is well formed") }
  glossary
}

// Adds the entries in a glossary file, in place of any that are there for the same shorthand.
pub fn Glossary.add(edit self, text: Str) {
  var seen = Set<Text>()
  for index, raw_line in tokens.with_plain_breaks(text).utf8_lossy().lines() {
    line_number = index + 1
    line = tokens.normalize(raw_line)
    if line.is_empty() or line.starts_with("#") { continue }
    (left, right) = line.cut('=')
    shorthand = left.trim().trim_suffix("#").trim()
    meaning = (right else "").trim()
    if meaning.is_empty() { fail BadEntry { line_number, problem: :not_an_entry } }
    if not shorthand.chars.any(unicode.is_letter) {
      fail BadEntry { line_number, problem: :no_letter }
    }

    key = shorthand.lower_ascii().replace(" ", "")
    if seen.has(key) { fail BadEntry { line_number, problem: :repeated } }
    seen.add(key)
    @with_shorthand.add(shorthand, :shorthand(meaning, needs_amount: left.trim().ends_with("#")))
  }
}

// Whether this is shorthand that only counts before an amount, and has none after it.
fn lacks_amount(message: Message, at: Int) -> Bool {
  if message.kind(at) is not :word(:shorthand(_, true)) { return false }
  next = if message.text(at + 1) == ":" { at + 2 } else { at + 1 }
  part = runs.read_part(message, next) else return true
  runs.suffix(message, part.end) is :counter(_)
}

// Whether the shorthand that's attached here is the end of another word, as in A관, 동관 and 도보.
// Many single syllables are known words, but only count as such after a number, as in 3층관5, or
// as a particle after another word, as in 원룸에풀옵.
fn ends_word(earlier: [Token], shorthand: Str) -> Bool {
  last = earlier.last() else return false
  host: Kind = if last.gap.is_empty() {
    earlier.get(earlier.size - 2)?.kind else :mark
  } else {
    :mark
  }

  match (host, last.kind) {
    (_, :unknown | :word(:utility(_))) => true
    (:mark, :number(_)) => shorthand == "관" and last.text.size == 1  // 2관 is a building.
    (:number(_), _) | (:word(_), :word(:particle | :at)) | (_, :word(:month)) => false
    (_, :word(_)) => last.text.char_count() == 1
    else => false
  }
}

// Splits a message into tokens, with its shorthand written out. A meaning isn't expanded again.
pub fn Glossary.expand(self, text: Str) -> Message {
  claim every token in result.tokens { tokens.holds_own_value(token) }

  message = Message { tokens: tokens.split(tokens.normalize(text), @with_shorthand) }
  var expanded = List<Token>()
  for at, token in message.tokens {
    :word(:shorthand(meaning, _)) = token.kind else {
      expanded.push(token)
      continue
    }

    ends_a_word = message.is_attached(at) and ends_word(expanded, token.text)

    // The 역세 in 역세권 is the start of another word.
    starts_a_word = message.is_attached(at + 1) and lacks_amount(message, at + 1)
    applies = not (ends_a_word or starts_a_word or lacks_amount(message, at))
    for index, piece in tokens.split(if applies { meaning } else { token.text }, @standard) {
      expanded.push(if index == 0 { Token { ..piece, gap: token.gap } } else { piece })
    }
  }

  Message { tokens: expanded }
}
