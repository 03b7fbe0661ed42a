// What the words beside a number say about it.
import ./pairs { Cue }
import ./runs
import ./tokens { Message }
import ./changes
import ./labels

// Whether the zero in these tokens may only last some months, as in 3개월 관리비 없음 and
// 관리비 0원(3개월).
pub fn may_be_waiver(message: Message, from: Int, end: Int) -> Bool {
  is_months(message, labels.word_before(message, from) - 1)
    or (message.text(end) == "(" and [1, 2, 3].any(step => is_months(message, end + step)))
}

// The position of the first token from this one on that's no bracket or comma.
pub fn past_brackets(message: Message, at: Int) -> Int {
  var next = at
  while message.text(next) is "," | "(" | ")" | "[" | "]" { next += 1 }
  next
}

// Whether a 전세 is offered here as another choice, as in 전세 2억 가능.
fn offers_lease_too(message: Message, at: Int) -> Bool {
  if message.kind(at) is not :word(:label(:lease)) { return false }
  part = runs.read_part(message, labels.word_from(message, at + 1)) else return false
  message.text(labels.word_from(message, part.end)).starts_with("가능")
}

// Whether a word says that the pair in these tokens is an offer with a rent, as in 월세 1000/80,
// 또는 1000/80, 1000/80 또는 전세 2억 and 1000/80 (전세 2억 가능).
pub fn announces_offer(message: Message, from: Int, end: Int) -> Bool {
  labels.label(message, from) is some(:deposit | :rent)
    or message.kind(labels.word_before(message, from)) is :word(:alternative | :lease_with_rent)
    or (message.kind(end) is :word(:alternative) and message.kind(end + 1) is :word(:label(:lease)))
    or (offers_lease_too(message, past_brackets(message, end))
      and labels.label(message, from) != :lease)
}

// Whether the word before this position says that numbers other than prices follow, as 세대수 does.
pub fn follows_count_heading(message: Message, at: Int) -> Bool {
  word = message.text(labels.word_before(message, at))
  ["대수", "가구수", "지번", "번호"].any(ending => word.ends_with(ending))
}

// Whether 월세/보증금 stands before this position.
pub fn follows_reversed_heading(message: Message, at: Int) -> Bool {
  before = labels.word_before(message, at)
  message.kind(before) is :word(:label(:deposit))
    and message.text(before - 1) == "/"
    and message.kind(before - 2) is :word(:label(:rent) | :month)
}

// Whether a deposit stands here with no rent after it.
pub fn is_lone_deposit(message: Message, at: Int) -> Bool {
  if message.kind(at) is not :word(:label(:deposit)) { return false }
  run = runs.read(message, labels.word_from(message, at + 1)) else return false
  run.parts.size == 1
    and not changes.has_change_word(message, run.end(), :deposit)
    and labels.label_after(message, run.end()) is none
    and message.kind(labels.word_from(message, run.end())) is not :word(:label(:rent) | :month)
}

// Whether the tokens from this one on could be a month and a day, as 3/15 could.
fn is_month_and_day(message: Message, at: Int) -> Bool {
  runs.count_at(message, at) is some(1..=12)
    and message.text(at + 1) == "/"
    and runs.count_at(message, at + 2) is some(1..=31)
    and runs.suffix(message, at + 3) != :counter(:floor)
}

// A chain of dates and labels is only followed this far from each date, so that the time doesn't
// grow as its square. A date that's further from the chain's ends gets no cue.
const most_dates_in_chain = 16

// Whether the date label at this position already has a date before it, as in 즉시 입주. A date
// that has an earlier label of its own doesn't count, as in 퇴실 3/15 입주 3/20.
fn has_date_before(message: Message, label_at: Int) -> Bool {
  var at = label_at, dates = 0
  while is_month_and_day(message, at - 3) {
    at = labels.word_before(message, at - 3)
    dates += 1
    if message.kind(at) is not :word(:date_label) or dates > most_dates_in_chain { return true }
  }

  message.kind(at - 1) is :word(:open_date | :date_ending | :month | :counter(:day))
}

// Whether the date label at this position has a date after it, as in 입주 4월 and 입주 협의. A date
// that has a later label of its own doesn't count, as in 3/15 퇴실 3/20 입주.
fn has_date_after(message: Message, label_at: Int) -> Bool {
  var at = label_at, next = labels.word_from(message, label_at + 1), dates = 0
  while message.text(at + 1) != ":" and is_month_and_day(message, next) {
    at = next + 3
    dates += 1
    if message.kind(at) is not :word(:date_label) or dates > most_dates_in_chain { return true }
    next = labels.word_from(message, at + 1)
  }

  is_full_date = message.text(next + 1) == "/" and is_month_and_day(message, next + 2)
  is_full_date
    or message.text(at + 1) == ":"
    or message.kind(next) is :word(:open_date)
    or runs.ends_month(message, next + 1)
    or message.text(next + 1) == "년"
}

fn cue_before(message: Message, from: Int) -> Cue {
  // 월세 is no cue, since it also names the kind of lease, as in 월세 3/5 남향.
  if labels.label(message, from) == :deposit { return :prices }
  before = labels.word_before(message, from)
  match message.kind(before) {
    :word(:area_label(_) | :area_heading(_, _)) => :areas
    :word(:floor_label) => :floors
    :word(:counter(:floor)) if message.kind(before - 1) is not :number(_) => :floors
    :word(:date_label) if not has_date_before(message, before) => :date
    else => :nothing
  }
}

fn cue_after(message: Message, end: Int) -> Cue {
  next = if message.kind(end) is :word(:at) { end + 1 } else { end }
  match message.kind(next) {
    :word(:date_ending) => :date
    :word(:date_label) if not has_date_after(message, next) => :date
    else => :nothing
  }
}

// What the words around these tokens say that they are. Prices against a date settle nothing.
pub fn cue(message: Message, from: Int, end: Int) -> Cue {
  // Only these words are cues, so 월세, 전세 and words that aren't known settle nothing.
  claim if message.kind(labels.word_before(message, from)) is not :word(
    :label(:deposit)
      | :price_heading
      | :area_label(_)
      | :area_heading(_, _)
      | :floor_label
      | :counter(:floor)
      | :date_label
  ) and message.kind(end) is not :word(:at | :date_label | :date_ending) {
    result == :nothing
  }

  before = cue_before(message, from)
  after = cue_after(message, end)
  if before == :prices and after == :date and is_month_and_day(message, from) { return :nothing }
  if before == :nothing { after } else { before }
}

// Whether the word at this position is denied, or only asked about or offered, as in 포함 안 됨,
// 포함 여부 and 포함 가능.
pub fn is_denied(message: Message, at: Int) -> Bool {
  next = message.text(labels.word_from(message, at + 1)).lower_ascii()
  next is "안" | "하지" | "시" | "시에" | "시는"
    or [
      "안되", "안된", "안됨", "안됩", "안돼", "안하", "안한", "안함", "안합", "안해", "않", "아니",
      "아닌", "아님", "있지", "되지", "되진", "하지않", "불가", "가능", "여부", "유무", "x", "?",
    ].any(start => next.starts_with(start))
}

// Whether the 없음, 무료 or X at this position may not mean that its label's amount is zero.
pub fn zero_is_in_doubt(message: Message, at: Int) -> Bool {
  next = message.text(at + 1)
  is_taken_back = next == "안"
    or ["?", "여부", "아니", "아닌", "아님", "안됨", "안돼"].any(start => next.starts_with(start))
  match message.text(at) {
    "무료" => is_taken_back or may_be_perk(message, at)
    "x" | "X" => is_taken_back or runs.is_bare_number(message, at + 1)  // It's also a times sign.
    else => is_taken_back
  }
}

// Whether this 무료 may be about something else (무료 주차), or only last a while (3개월 관리비
// 무료).
fn may_be_perk(message: Message, at: Int) -> Bool {
  label_at = labels.word_before(message, at)
  message.kind(label_at) is not :word(:label(_))
    or message.kind(at + 1) is :word(:utility(_))
    or is_months(message, label_at - 1)
    or is_months(message, labels.word_from(message, at + 1))
    or is_months(message, labels.word_from(message, at + 1) + 1)
}

fn is_months(message: Message, at: Int) -> Bool {
  message.text(at) is "개월" | "달" | "한달" | "두달" | "첫달"
}

// Whether the slash after this number is like one that joins it to the number before it.
pub fn continues_slashes(message: Message, at: Int) -> Bool {
  message.text(at - 1) == "/"
    and message.kind(at - 2) is :number(_) | :word(:won)
    and message.is_attached(at) == message.is_attached(at + 1)
}
