// The parts of a message once they've been understood, and how each is rewritten.
import unicode
import ./areas { Area }
import ./money { Role, Won }
import ./vocabulary { Word }

// Why something was left as it was written.
pub table Doubt | reason: Str {
  amount        | "금액이나 단위가 분명하지 않음"
  pair          | "가격인지 층이나 날짜인지 알 수 없음"
  range         | "범위로 적혀 있어 하나로 정할 수 없음"
  area          | "면적이나 단위가 분명하지 않음"
  rent_in_lease | "전세 매물이라 월세로 읽지 않음"
}

// A deposit and a rent that were written together. 1000/65/5 has a maintenance fee too.
// `is_announced` is whether a word beside them says that they're an offer, and not just their size.
pub data Prices { deposit: Won, rent: Won, fee: Won?, is_announced: Bool }

pub type Meaning =
  | text
  | word(Word)
  | amount(Role, Won)
  | prices(Prices)
  | areas(List<Area>)
  | floors(floor: Int, top: Int)
  | date(year: Int?, month: Int, day: Int)
  | doubt(Doubt)

// `gap` is the white space before the phrase.
pub data Phrase { gap: Text, written: Text, meaning: Meaning }

pub spec fn Phrase.states_deposit(self, deposit: Won) -> Bool {
  match @meaning {
    :amount(:deposit | :lease, won) => won == deposit
    :prices(prices) => prices.deposit == deposit
    else => false
  }
}

pub fn Phrase.rent(self) -> Won? {
  match @meaning {
    :amount(:rent, rent) => rent
    :prices(prices) => prices.rent
    else => none
  }
}

pub fn Phrase.fee(self) -> Won? {
  match @meaning {
    :amount(:fee, fee) => fee
    :prices(prices) => prices.fee
    else => none
  }
}

fn Prices.text(self) -> Text {
  pair = "보증금 {money.show(@deposit)} 월세 {money.show(@rent)}"
  if @fee is some(fee) { "{pair} 관리비 {money.show(fee)}" } else { pair }
}

pub fn Phrase.rewritten(self) -> Text {
  // What's in doubt stays as it was written, with a flag.
  claim if @meaning is :doubt(_) { result == "{@written}[확인]" }
  claim if @meaning is :text | :word(_) { result == @written }

  match @meaning {
    :text | :word(_) => @written
    :amount(_, won) => money.show(won)
    :prices(prices) => prices.text()
    :areas(list) => list.map(area => area.in_own_unit()).join("/")
    :floors(floor, top) => "{floor}층(총 {top}층)"
    :date(none, month, day) => "{month}월 {day}일"
    :date(some(year), month, day) => "{year}년 {month}월 {day}일"
    :doubt(_) => "{@written}[확인]"
  }
}

// Whether two phrases that touch need a space once they're rewritten, as in 보증금1000월세65.
fn needs_space(before: Phrase, after: Phrase) -> Bool {
  if before.meaning is :text | :word(_) {
    return after.meaning is not (:text | :word(_))
      and before.written.char_list().last() is some(c)
      and Int(c) > 127
      and unicode.is_letter(c)
  }

  // What was attached to 원 already, as in 65만원쯤, is an ending.
  if after.meaning is :text and before.meaning is :amount(_, _) | :prices(_) {
    return not before.written.ends_with("원") and after.written.chars.any(unicode.is_letter)
  }

  after.meaning is :word(word) and word is not (:particle | :at | :date_ending | :counter(_))
}

// Whether this phrase is a 월 that stands for 월세.
fn is_short_rent_label(phrases: [Phrase], at: Int) -> Bool {
  phrases[at].meaning is :word(:month)
    and phrases.get(at + 1)?.meaning is some(:amount(:rent, _))
    and phrases.get(at - 1)?.meaning is not some(:word(:label(:rent)))
}

pub fn rewrite(phrases: [Phrase]) -> Text {
  var text = ""
  for index, phrase in phrases {
    text.add(phrase.gap)
    if index > 0 and phrase.gap.is_empty() and needs_space(phrases[index - 1], phrase) {
      text.add(" ")
    }

    text.add(if is_short_rent_label(phrases, index) { "월세" } else { phrase.rewritten() })
  }

  text
}
