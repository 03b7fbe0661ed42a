// The parts of a message once they've been understood, and how each is rewritten.
import unicode
import ./areas { Area }
import ./money { Role, Won }
import ./vocabulary { Inclusion, Word }

// What the report says of a flag.
pub table Reason | text: Str {
  unclear_sum    | "금액이나 단위가 분명하지 않음"
  unclear_pair   | "가격인지 층이나 날짜인지 알 수 없음"
  range          | "범위로 적혀 있어 하나로 정할 수 없음"
  unclear_area   | "면적이나 단위가 분명하지 않음"
  rent_in_lease  | "전세 매물이라 월세로 읽지 않음"
}

// Why something was left as it was written, and what that does to the figures around it. An
// `amount` may be for anything. A `deposit` has odd digits, as 보증금 1203 has. A `price` is an odd
// 전세 or pair, or a change in a message with no other rent.
//
// `is_price`: it counts as a price when two rooms' offers are told apart.
// `is_fee`: beside 관리비, it stands for the fee's amount, which is then unknown.
// `divides`: a deposit on one side of it doesn't belong with a rent on the other.
// `leads`: if it's the first price, the message gives each deposit before its rent.
pub table Doubt | reason: Reason | is_price: Bool | is_fee: Bool | divides: Bool | leads: Bool {
  amount        | :unclear_sum   | true           | true         | true          | false
  deposit       | :unclear_sum   | true           | false        | true          | true
  price         | :unclear_sum   | true           | false        | true          | false
  pair          | :unclear_pair  | true           | false        | false         | false
  range         | :range         | true           | true         | true          | false
  area          | :unclear_area  | false          | false        | false         | false
  rent_in_lease | :rent_in_lease | true           | false        | false         | false
}

// A deposit and a rent that were written together. 1000/65/5 has a maintenance fee too.
// `is_announced` is whether a word beside them says that they're an offer, and not just their size.
pub data Prices { deposit: Won, rent: Won, fee: Won?, is_announced: Bool }

// A change to the price is no offer, but says how far one amount moves, as in 월세 5만 할인, or how
// the rent moves with the deposit, as in 1000에 5 차감.
pub type Change = single(Role, Won) | pair(Prices)

pub type Meaning =
  | text
  | word(Word)
  | amount(Role, Won)
  | prices(Prices)
  | change(Change)
  | areas(List<Area>)
  | floors(floor: Int, top: Int)
  | date(year: Int?, month: Int, day: Int)
  | doubt(Doubt)

// `gap` is the white space before the phrase. It `is_unread_rent` if it stands for a rent that
// couldn't be read, as the 문의 in 월세 문의 and the range in 월세 60~65 do.
pub data Phrase { gap: Text, written: Text, meaning: Meaning, is_unread_rent: Bool }

// Some phrases as they were written.
pub spec fn spelled(phrases: [Phrase]) -> [u8] {
  phrases.flat_map(phrase => phrase.gap.bytes + phrase.written.bytes)
}

pub spec fn Phrase.states_deposit(self, deposit: Won) -> Bool {
  match @meaning {
    :amount(:deposit | :lease, won) => won == deposit
    :prices(prices) => prices.deposit == deposit
    else => false
  }
}

pub fn Phrase.rent(self) -> Won? {
  match @meaning {
    :amount(:rent, rent) => rent
    :prices(prices) => prices.rent
    else => none
  }
}

pub fn Phrase.fee(self) -> Won? {
  match @meaning {
    :amount(:fee, fee) => fee
    :prices(prices) => prices.fee
    else => none
  }
}

// Whether this is one sum that's paid or taken off beside the terms, such as parking or a discount.
pub fn Phrase.is_side_charge(self) -> Bool {
  @meaning is :amount(:other_charge, _) | :change(:single(_, _))
}

// Whether this only joins 관리비 to what's said of it, as 는, 약, 월, a colon or a bracket does.
pub fn Phrase.is_connective(self) -> Bool {
  @meaning is :word(:particle | :filler | :month) or (@meaning is :text and @written is ":" | "(")
}

// Looking past either end finds an empty text.
pub fn written_at(phrases: [Phrase], at: Int) -> Str {
  if phrases.get(at) is some(phrase) { phrase.written } else { "" }
}

pub fn inclusion_at(phrases: [Phrase], at: Int) -> Inclusion? {
  if phrases.get(at)?.meaning is some(:word(:inclusion(inclusion))) { inclusion } else { none }
}

// Whether this is one of the usual selling points after a price, which say nothing of it.
fn is_selling_point(word: Str) -> Bool {
  [
    "남향", "동향", "서향", "북향", "남동향", "남서향", "급매", "풀옵션", "역세권", "엘리베이터",
  ].any(start => word.starts_with(start))
}

// Whether a word stands here that could say anything of what's before it.
pub fn is_unknown_word(phrases: [Phrase], at: Int) -> Bool {
  phrases.get(at)?.meaning is some(:text)
    and written_at(phrases, at).chars.all(unicode.is_letter)
    and not is_selling_point(written_at(phrases, at))
}

spec fn spelled_out(prices: Prices) -> [u8] {
  pair = "보증금 " + money.in_won(prices.deposit) + " 월세 " + money.in_won(prices.rent)
  if prices.fee is some(fee) { pair + " 관리비 " + money.in_won(fee) } else { pair }
}

fn Prices.text(self) -> Text {
  claim result == spelled_out(self)

  pair = "보증금 {money.show(@deposit)} 월세 {money.show(@rent)}"
  if @fee is some(fee) { "{pair} 관리비 {money.show(fee)}" } else { pair }
}

pub fn Phrase.rewritten(self) -> Text {
  // What's in doubt stays as it was written, with a flag.
  claim if @meaning is :doubt(_) { result == "{@written}[확인]" }
  claim if @meaning is :text | :word(_) { result == @written }
  claim if @meaning is :amount(_, won) | :change(:single(_, won)) { result == money.in_won(won) }
  claim if @meaning is :prices(prices) | :change(:pair(prices)) { result == spelled_out(prices) }

  match @meaning {
    :text | :word(_) => @written
    :amount(_, won) | :change(:single(_, won)) => money.show(won)
    :prices(prices) | :change(:pair(prices)) => prices.text()
    :areas(list) => list.map(area => area.in_own_unit()).join("/")
    :floors(floor, top) => "{floor}층(총 {top}층)"
    :date(none, month, day) => "{month}월 {day}일"
    :date(some(year), month, day) => "{year}년 {month}월 {day}일"
    :doubt(_) => "{@written}[확인]"
  }
}

// Whether two phrases that touch need a space once they're rewritten, as in 보증금1000월세65.
fn needs_space(before: Phrase, after: Phrase) -> Bool {
  if before.meaning is :text | :word(_) {
    return after.meaning is not (:text | :word(_))
      and before.written.char_list().last() is some(c)
      and Int(c) > 127
      and unicode.is_letter(c)
  }

  // What was attached to 원 already, as in 65만원쯤, is an ending.
  if after.meaning is :text and before.meaning is :amount(_, _) | :prices(_) | :change(_) {
    return not before.written.ends_with("원") and after.written.chars.any(unicode.is_letter)
  }

  after.meaning is :word(word) and word is not (:particle | :at | :date_ending | :counter(_))
}

// Whether this phrase is a 월 that stands for 월세.
fn is_short_rent_label(phrases: [Phrase], at: Int) -> Bool {
  phrases[at].meaning is :word(:month)
    and phrases.get(at + 1)?.meaning is some(:amount(:rent, _))
    and phrases.get(at - 1)?.meaning is not some(:word(:label(:rent)))
}

// Whether a piece of the rewritten message is this text in place of the phrase. All that may be
// added is a space.
spec fn shows(piece: [u8], phrase: Phrase, text: [u8]) -> Bool {
  piece == phrase.gap + text or (phrase.gap.size == 0 and piece == " " + text)
}

// Whether a piece says just what its phrase does. Floors, dates and areas aren't covered.
pub spec fn is_faithful(piece: [u8], phrase: Phrase) -> Bool {
  match phrase.meaning {
    :word(:month) => shows(piece, phrase, phrase.written) or shows(piece, phrase, "월세")
    :text | :word(_) => shows(piece, phrase, phrase.written)
    :doubt(_) => shows(piece, phrase, phrase.written + "[확인]")
    :amount(_, won) | :change(:single(_, won)) => shows(piece, phrase, money.in_won(won))
    :prices(prices) | :change(:pair(prices)) => shows(piece, phrase, spelled_out(prices))
    :areas(_) | :floors(_, _) | :date(_, _, _) => true
  }
}

// The part of the rewritten message that each phrase becomes.
pub fn pieces(phrases: [Phrase]) -> List<Text> {
  claim result.size == phrases.size
  claim every at, phrase in phrases { is_faithful(result[at], phrase) }

  // Where there's nothing to expand or flag, not even a space is added.
  claim if is_all_text(phrases) {
    every at, phrase in phrases { result[at] == phrase.gap + phrase.written }
  }

  var found = List<Text>()
  for index, phrase in phrases {
    var piece = copy phrase.gap
    if index > 0 and phrase.gap.is_empty() and needs_space(phrases[index - 1], phrase) {
      piece.add(" ")
    }

    piece.add(if is_short_rent_label(phrases, index) { "월세" } else { phrase.rewritten() })
    found.push(piece)
  }

  found
}

spec fn is_all_text(phrases: [Phrase]) -> Bool {
  every phrase in phrases { phrase.meaning is :text | :word(_) }
}

pub fn rewrite(phrases: [Phrase]) -> Text { pieces(phrases).join("") }
