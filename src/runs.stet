// Finds the numbers that were written together, as in 1억 5000/50 or 60~65.
import ./endings
import ./money { Role, Won }
import ./numerals { Numeral }
import ./tokens { Message }
import ./vocabulary { Counter }

// One number with its 원, if it has one. `end` is the token after it. In 2억 1500 세대, it
// `may_be_two` numbers.
pub data Part { numeral: Numeral?, says_won: Bool, may_be_two: Bool, end: Int }

pub type Joiner = slash | at | plus | range

// What's attached to the end of a number.
pub type Suffix = nothing | counter(Counter) | unknown_word

// There's a joiner between each two parts.
pub data Run { parts: List<Part>, joiners: List<Joiner> }

// Floors, dates and areas are never written like this.
pub fn Part.is_written_as_money(self) -> Bool {
  @says_won or (@numeral is some(numeral) and numeral.has_words)
}

// The position of the part's last token that isn't its 원.
spec fn Part.last_number(self) -> Int {
  if @says_won { @end - 2 } else { @end - 1 }
}

pub fn Part.won(self, role: Role) -> Won? {
  claim if result is not none {
    not @may_be_two
      and @numeral is some(numeral)
      and not numeral.may_have_ending
      and result == if @says_won { money.stated(numeral) } else { money.implied(numeral, role) }
  }

  if @may_be_two { return none }
  numeral = try @numeral
  if numeral.may_have_ending { return none }
  if @says_won { money.stated(numeral) } else { money.implied(numeral, role) }
}

// The value of a part that's just a whole number in digits.
pub fn Part.count(self) -> Int? {
  if @is_written_as_money() { return none }
  (try @numeral).whole()
}

// Whether the part looks enough like money to take a label that follows it.
pub fn Part.is_round(self) -> Bool {
  @is_written_as_money() or (@count() is some(count) and count % 100 == 0)
}

pub fn Run.end(self) -> Int { @parts[@parts.size - 1].end }

pub fn Run.is_pair(self) -> Bool { @joiners == [Joiner.slash] }

pub fn Run.first(self, count: Int) -> Run {
  Run { parts: @parts[..count], joiners: @joiners[..count - 1] }
}

pub fn count_at(message: Message, at: Int) -> Int? {
  :number(some(numeral)) = message.kind(at) else return none
  numeral.whole()
}

// Whether the 월 at this position ends a month, as in 3월 15일. It doesn't in 관리비5월65.
pub fn ends_month(message: Message, at: Int) -> Bool {
  message.kind(at) is :word(:month)
    and message.is_attached(at)
    and count_at(message, at - 1) is some(1..=12)
    and not (message.is_attached(at + 1) and count_at(message, at + 1) is some(32..))
}

// What follows the number that ends before the token at `end`.
pub fn suffix(message: Message, end: Int) -> Suffix {
  if message.kind(end - 1) is :word(:won) { return :nothing }
  if ends_month(message, end) { return :counter(:other) }
  if endings.is_if_after_number(message, end) { return :nothing }
  match message.kind(end) {
    :word(:counter(counter)) if message.is_attached(end) => :counter(counter)
    :word(:counter(:area(unit))) => :counter(:area(unit))
    :word(:counter(:floor))
      if message.text(end + 1) != ":" and message.kind(end + 1) is not :number(_) =>
        :counter(:floor)
    :unknown if message.is_attached(end) => :unknown_word
    else => :nothing
  }
}

// Whether a number goes on after a space, as in 2억 5천, 6만 5천, 3천 5백 and 65 만원.
fn goes_on(head: Str, tail: Str) -> Bool {
  if tail.starts_with("만") or tail.starts_with("억") { return true }
  if head.ends_with("만") { return tail.contains("천") }
  if head.ends_with("천") { return tail.contains("백") }
  if not head.ends_with("억") { return false }

  // After 1억, a small number may be a rent, and an odd one may be a room's.
  numeral = numerals.read(tail.trim_suffix("만")) else return false
  numeral.whole() is some(man) and man >= 500 and (man % 10 == 0 or not tail.is_ascii())
}

// Whether the known word at this position may be just the start of one, as 주 is of 주인.
fn may_begin_word(message: Message, at: Int) -> Bool {
  message.is_attached(at + 1)
    and message.kind(at + 1) is :unknown | :word(_)
    and message.kind(at + 1) is not :word(:particle)
}

// Whether the amount that ends here may go on in a number that runs into a word, as in 2억
// 오천급매, 2억 5천남향 and 2억 5000동향. A sure counter settles it, as in 2억 2020년식 and 2억
// 500세대단지.
pub fn may_go_on_into_word(message: Message, end: Int) -> Bool {
  head = message.text(end - 1)
  next = message.text(end)
  if message.kind(end) is :unknown and next.char_list() is [digit, unit, ..] {
    return numerals.digit_word(digit) is not none and goes_on(head, "{digit}{unit}")
  }

  if message.kind(end) is not :number(_) or not message.is_attached(end + 1) { return false }
  match (message.kind(end + 1), message.text(end + 1).char_list()) {
    (:unknown, [unit, ..]) => numerals.is_unit_word(unit) and goes_on(head, "{next}{unit}")
    (:word(:counter(:day | :other)), [counter]) =>
      counter is not '년' | 'm' and may_begin_word(message, end + 1) and goes_on(head, next)
    else => false
  }
}

// Whether the word at this position may say what the number before it counts, though there's a
// space between them. The 주 in 주인 and the 호 in 호: 301 don't.
pub fn may_count(message: Message, at: Int) -> Bool {
  word = message.text(at)
  if word == "여" or word.starts_with("세대") or word.starts_with("가구") { return true }
  message.kind(at) is :word(:counter(:day | :other))
    and not may_begin_word(message, at)
    and message.text(at + 1) != ":"
}

// Whether a word that isn't known says that a home was built, or begins with a counter that begins
// no everyday word, as 년식 does.
fn names_year_or_count(word: Str) -> Bool {
  ["준공", "완공", "년", "개월", "호실", "번지", "미터", "여세대", "여가구"].any(
    start => word.starts_with(start)
  )
}

// Whether the number at this position, which could be the rest of the amount before it, could
// also be a count, a year or a room. Plain digits say nothing of money, so they need more care.
fn may_stand_apart(message: Message, at: Int) -> Bool {
  if may_count(message, at + 1) { return true }
  if endings.may_be_last_digit(message, at + 1) and may_count(message, at + 2) { return true }
  if not message.text(at).is_ascii() { return false }
  is_round = count_at(message, at) is some(count) and count % 50 == 0
  not is_round or (message.kind(at + 1) is :unknown and names_year_or_count(message.text(at + 1)))
}

// Whether the 만 at this position begins an age or a term, as in 만 19세 and 만 2년.
fn begins_age(message: Message, at: Int) -> Bool {
  message.text(at) == "만"
    and message.kind(at + 1) is :number(_)
    and message.text(at + 2) is "세" | "년"
}

// The text of some tokens, without the spaces between them.
spec fn run_together(message: Message, from: Int, to: Int) -> [u8] {
  decreases to - from

  if to <= from { "" } else { run_together(message, from, to - 1) + message.text(to - 1) }
}

// Whether a counter such as 세대 or 년 stands here as a word of its own.
spec fn is_lone_counter(message: Message, at: Int) -> Bool {
  message.kind(at) is :word(:counter(:day | :other))
    and not message.is_attached(at + 1)
    and message.text(at + 1) != ":"
}

// Whether plain digits are a multiple of 50, with no 준공 or 완공 after them.
spec fn is_round_amount(message: Message, at: Int) -> Bool {
  count_at(message, at) is some(count)
    and count % 50 == 0
    and (message.kind(at + 1) is not :unknown or message.text(at + 1) is not "준공" | "완공")
}

pub fn read_part(message: Message, from: Int) -> Part? {
  claim (result is not none) == (message.kind(from) is :number(_))

  // A part is made of numbers, and then perhaps 원.
  claim if result is some(part) {
    from < part.last_number() + 1
      and part.end <= message.tokens.size
      and (every at in from..part.last_number() + 1 {
        message.kind(at) is :number(_) or message.text(at) == "만"
      })
      and (not part.says_won or message.kind(part.end - 1) is :word(:won))
  }

  // Its value is that of those numbers, as if they'd been written with no spaces.
  claim if result is some(part) {
    if part.last_number() == from {
      message.kind(from) == :number(part.numeral)
    } else {
      any text: Text {
        text == run_together(message, from, part.last_number() + 1)
          and part.numeral == numerals.read(text)
      }
    }
  }

  // Unless 원 follows, a number after a space isn't trusted if it looks like a count or a year.
  claim if result is some(part)
      and part.last_number() > from
      and not part.says_won
      and not part.may_be_two {
    suffix(message, part.end) is not :counter(_)
      and not is_lone_counter(message, part.end)
      and (if message.text(part.end - 1).is_ascii() { is_round_amount(message, part.end - 1) })
  }

  :number(first) = message.kind(from) else return none
  var numeral = first, text = Text(message.text(from)), end = from + 1
  while message.kind(end) is :number(_) or (message.text(end) == "만" and numeral is not none) {
    invariant text == run_together(message, from, end)

    if not goes_on(text, message.text(end)) or suffix(message, end + 1) is :counter(_) { break }
    if begins_age(message, end) or endings.is_split_man(message, end) { break }
    numeral = numerals.read(text + message.text(end)) else break
    text.add(message.text(end))
    end += 1
  }

  // The 원 in 65 원투룸 begins another word.
  begins_word = not message.is_attached(end)
    and message.is_attached(end + 1)
    and message.kind(end + 1) is :word(:filler | :counter(_))
  says_won = message.kind(end) is :word(:won) and not begins_word
  may_be_two = end > from + 1 and not says_won and may_stand_apart(message, end - 1)
  Part { numeral, says_won, may_be_two, end: if says_won { end + 1 } else { end } }
}

fn is_tight(message: Message, at: Int) -> Bool {
  message.is_attached(at) and message.is_attached(at + 1)
}

// The joiner, if any, between a run and the part that comes one token after it.
fn joiner(message: Message, run: Run, next: Part) -> Joiner? {
  at = run.end()
  if message.kind(at) is :word(:at) {
    return if run.parts.size == 1 and suffix(message, next.end) == :nothing { :at } else { none }
  }

  match message.text(at) {
    "~" | "∼" | "〜" => :range
    "-" | "–" if is_tight(message, at) => :range
    "+" => :plus
    "/" if is_tight(message, at) => :slash
    "/" => {
      // A slash with spaces binds less than one without, as in 1000/65 / 3/5층.
      before_is_tight = run.parts.size > 1 and is_tight(message, run.parts[0].end)
      after_is_tight = message.text(next.end) == "/" and is_tight(message, next.end)
      if before_is_tight or after_is_tight { none } else { :slash }
    }
    else => none
  }
}

spec fn is_joiner(message: Message, at: Int) -> Bool {
  message.kind(at) is :word(:at) or message.text(at) is "/" | "+" | "-" | "–" | "~" | "∼" | "〜"
}

// Whether the token here could belong with a number before it. Any other begins a new phrase.
pub spec fn may_extend(message: Message, at: Int) -> Bool {
  follows_part = message.kind(at - 1) is :number(_) or message.text(at - 1) == "만"
  is_joiner(message, at)
    or message.text(at) == "만"
    or message.kind(at) is :word(:won | :counter(_))
    or (message.kind(at) is :number(_) and (follows_part or is_joiner(message, at - 1)))
}

// Whether the tokens in this range could all belong with the first.
pub spec fn hang_together(message: Message, from: Int, to: Int) -> Bool {
  from < to <= message.tokens.size and every at in from + 1..to { may_extend(message, at) }
}

// Whether each part is the one that begins at `from`, or one token after the part before it.
pub spec fn is_run_at(message: Message, from: Int, run: Run) -> Bool {
  run.parts.size == run.joiners.size + 1
    and read_part(message, from) == run.parts[0]
    and every index in 1..run.parts.size {
      read_part(message, run.parts[index - 1].end + 1) == run.parts[index]
    }
}

// Whether two numbers and a slash stand here, and nothing after them could belong with them.
pub spec fn is_bare_pair(message: Message, at: Int) -> Bool {
  message.kind(at) is :number(_)
    and message.kind(at + 1) is :mark
    and message.text(at + 1) == "/"
    and message.kind(at + 2) is :number(_)
    and not may_extend(message, at + 3)
    and message.kind(at + 3) is not :word(:month)
}

// The run that begins at a token, or none if that isn't a number.
pub fn read(message: Message, from: Int) -> Run? {
  claim (result is not none) == (message.kind(from) is :number(_))
  claim if result is some(run) { is_run_at(message, from, run) }
  claim if result is some(run) {
    every part in run.parts { hang_together(message, from, part.end) }
  }

  // A pair with nothing after it is read whole, and alone.
  claim if is_bare_pair(message, from) {
    result is some(run)
      and run.joiners == [Joiner.slash]
      and run.parts is [left, right]
      and message.kind(from) == :number(left.numeral)
      and message.kind(from + 2) == :number(right.numeral)
      and not (left.says_won or right.says_won)
      and right.end == from + 3
  }

  var run = Run { parts: [try read_part(message, from)], joiners: [] }
  while read_part(message, run.end() + 1) is some(next) {
    invariant is_run_at(message, from, run)
    invariant every part in run.parts { hang_together(message, from, part.end) }
    invariant if is_bare_pair(message, from) {
      run.parts.size == 1 or (run.parts.size == 2 and run.joiners == [Joiner.slash])
    }

    run.joiners.push(joiner(message, run, next) else break)
    run.parts.push(next)
  }

  run
}

// Whether a number stands here with nothing after it to say what it counts.
pub fn is_bare_number(message: Message, at: Int) -> Bool {
  run = read(message, at) else return false
  run.parts.size == 1 and suffix(message, run.end()) == :nothing
}
