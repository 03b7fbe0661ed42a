// Finds what the words beside a pair say that it is: an offer, floors, areas or a date.
import ./changes
import ./dates
import ./labels
import ./pairs { Cue }
import ./runs
import ./tokens { Message }

// The position of the first token from this one on that's no bracket or comma.
pub fn past_brackets(message: Message, at: Int) -> Int {
  var next = at
  while message.text(next) is "," | "(" | ")" | "[" | "]" { next += 1 }
  next
}

// Whether a 전세 is offered here as another choice, as in 전세 2억 가능.
fn offers_lease_too(message: Message, at: Int) -> Bool {
  if message.kind(at) is not :word(:label(:lease)) { return false }
  part = runs.read_part(message, labels.word_from(message, at + 1)) else return false
  message.text(labels.word_from(message, part.end)).starts_with("가능")
}

// Whether a word says that the pair in these tokens is an offer with a rent, as in 월세 1000/80,
// 또는 1000/80, 1000/80 또는 전세 2억 and 1000/80 (전세 2억 가능).
pub fn announces_offer(message: Message, from: Int, end: Int) -> Bool {
  labels.label(message, from) is some(:deposit | :rent)
    or message.kind(labels.word_before(message, from)) is :word(:alternative | :lease_with_rent)
    or (message.kind(end) is :word(:alternative) and message.kind(end + 1) is :word(:label(:lease)))
    or (offers_lease_too(message, past_brackets(message, end))
      and labels.label(message, from) != :lease)
}

// Whether the word before this position says that numbers other than prices follow, as 세대수 does.
pub fn follows_count_heading(message: Message, at: Int) -> Bool {
  word = message.text(labels.word_before(message, at))
  ["대수", "가구수", "지번", "번호"].any(ending => word.ends_with(ending))
}

// Whether 월세/보증금 stands before this position.
pub fn follows_reversed_heading(message: Message, at: Int) -> Bool {
  before = labels.word_before(message, at)
  message.kind(before) is :word(:label(:deposit))
    and message.text(before - 1) == "/"
    and message.kind(before - 2) is :word(:label(:rent) | :month)
}

// Whether a deposit stands here with no rent after it.
pub fn is_lone_deposit(message: Message, at: Int) -> Bool {
  if message.kind(at) is not :word(:label(:deposit)) { return false }
  run = runs.read(message, labels.word_from(message, at + 1)) else return false
  run.parts.size == 1
    and not changes.has_change_word(message, run.end(), :deposit)
    and labels.label_after(message, run.end()) is none
    and message.kind(labels.word_from(message, run.end())) is not :word(:label(:rent) | :month)
}

fn cue_before(message: Message, from: Int) -> Cue {
  // 월세 is no cue, since it also names the kind of lease, as in 월세 3/5 남향.
  if labels.label(message, from) == :deposit { return :prices }
  before = labels.word_before(message, from)
  match message.kind(before) {
    :word(:area_label(_) | :area_heading(_, _)) => :areas
    :word(:floor_label) => :floors
    :word(:counter(:floor)) if message.kind(before - 1) is not :number(_) => :floors
    :word(:date_label) if not dates.has_date_before(message, before) => :date
    else => :nothing
  }
}

fn cue_after(message: Message, end: Int) -> Cue {
  next = if message.kind(end) is :word(:at) { end + 1 } else { end }
  match message.kind(next) {
    :word(:date_ending) => :date
    :word(:date_label) if not dates.has_date_after(message, next) => :date
    else => :nothing
  }
}

// What the words around these tokens say that they are. Prices against a date settle nothing.
pub fn cue(message: Message, from: Int, end: Int) -> Cue {
  // Only these words are cues, so 월세, 전세 and words that aren't known settle nothing.
  claim if message.kind(labels.word_before(message, from)) is not :word(
    :label(:deposit)
      | :price_heading
      | :area_label(_)
      | :area_heading(_, _)
      | :floor_label
      | :counter(:floor)
      | :date_label
  ) and message.kind(end) is not :word(:at | :date_label | :date_ending) {
    result == :nothing
  }

  before = cue_before(message, from)
  after = cue_after(message, end)
  if before == :prices and after == :date and dates.is_month_and_day(message, from) {
    return :nothing
  }

  if before == :nothing { after } else { before }
}

// Whether the slash after this number is like one that joins it to the number before it.
pub fn continues_slashes(message: Message, at: Int) -> Bool {
  message.text(at - 1) == "/"
    and message.kind(at - 2) is :number(_) | :word(:won)
    and message.is_attached(at) == message.is_attached(at + 1)
}
