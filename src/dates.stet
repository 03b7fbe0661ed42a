// Tells whether a date's label, such as 입주, already has its date, and so is no cue for a pair.
import ./labels
import ./runs
import ./tokens { Message }

// Whether the tokens from this one on could be a month and a day, as 3/15 could.
pub fn is_month_and_day(message: Message, at: Int) -> Bool {
  runs.count_at(message, at) is some(1..=12)
    and message.text(at + 1) == "/"
    and runs.count_at(message, at + 2) is some(1..=31)
    and runs.suffix(message, at + 3) != :counter(:floor)
}

// A chain of dates and labels is only followed this far from each date, so that the time doesn't
// grow as its square. A date that's further from the chain's ends gets no cue.
const most_dates_in_chain = 16

// Whether the date label at this position already has a date before it, as in 즉시 입주. A date
// that has an earlier label of its own doesn't count, as in 퇴실 3/15 입주 3/20.
pub fn has_date_before(message: Message, label_at: Int) -> Bool {
  var at = label_at, dates = 0
  while is_month_and_day(message, at - 3) {
    at = labels.word_before(message, at - 3)
    dates += 1
    if message.kind(at) is not :word(:date_label) or dates > most_dates_in_chain { return true }
  }

  message.kind(at - 1) is :word(:open_date | :date_ending | :month | :counter(:day))
}

// Whether the date label at this position has a date after it, as in 입주 4월 and 입주 협의. A date
// that has a later label of its own doesn't count, as in 3/15 퇴실 3/20 입주.
pub fn has_date_after(message: Message, label_at: Int) -> Bool {
  var at = label_at, next = labels.word_from(message, label_at + 1), dates = 0
  while message.text(at + 1) != ":" and is_month_and_day(message, next) {
    at = next + 3
    dates += 1
    if message.kind(at) is not :word(:date_label) or dates > most_dates_in_chain { return true }
    next = labels.word_from(message, at + 1)
  }

  is_full_date = message.text(next + 1) == "/" and is_month_and_day(message, next + 2)
  is_full_date
    or message.text(at + 1) == ":"
    or message.kind(next) is :word(:open_date)
    or runs.ends_month(message, next + 1)
    or message.text(next + 1) == "년"
}
