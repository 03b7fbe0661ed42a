// Writes messages from known facts, and compares their shortlist with a plain model's.
import ./helpers { built_in }

fn printed(messages: [Text], wanted: Limits, at_deposit: Won? = none) -> List<Text> {
  var shortlist = Shortlist(wanted, 6, at_deposit)
  for index, text in messages { shortlist.add(index + 1, listing.read(text, built_in)) }
  shortlist.sections()
}

// Money is in 만원. At 6%, each 1000 of a deposit costs 5 a month, so many costs are equal.
table OfferWords | text: Str             | deposit: Int? | cost: Int? {
  cheap          | "보증금 1000 월세 40" | 1000          | 45
  low_deposit    | "보증금 1000 월세 45" | 1000          | 50
  high_deposit   | "보증금 2000 월세 40" | 2000          | 50
  no_deposit     | "보증금 0 월세 55"    | 0             | 55
  deposit_alone  | "보증금 2000"         | 2000          | none
  rent_alone     | "월세 90"             | none          | none
}

table FeeWords | text: Str | on_top: Int? {
  charged      | "관5"     | 5
  included     | "관포"    | 0
  unmentioned  | ""        | none
}

// The least and the most of the areas that count, in ㎡.
table AreaWords | text: Str          | range: (Int, Int)? {
  large         | "30㎡"             | (30, 30)
  exclusive     | "30㎡ 전용 20㎡"   | (20, 20)
  mixed         | "30㎡ 테라스 20㎡" | (20, 30)
  supply_only   | "공급 30㎡"        | none
  unmentioned   | ""                 | none
}

// One that `is_lease` offers just a 전세 of 1억, and has a flagged pair.
data Facts {
  first: OfferWords,
  second: OfferWords?,
  is_lease: Bool,
  fee: FeeWords,
  area: AreaWords,
}

type CostLimit = Int where 44 <= it <= 60         // in 만원
type DepositInThousands = Int where 0 <= it <= 2  // in 천만원
type AreaLimit = Int where 2 <= it <= 4           // in tens of ㎡
data Client { cost: CostLimit?, deposit: DepositInThousands?, area: AreaLimit? }

data ModelOffer { label: Text, deposit: Int?, cost: Int? }

fn Facts.text(self) -> Text {
  other = if @second is some(terms) { " 또는 {terms.text}" } else { "" }
  prices = if @is_lease { "전세 1억, 1000/50" } else { "{@first.text}{other}" }
  "{prices} 남향 {@area.text} {@fee.text}"
}

fn Facts.offers(self) -> List<ModelOffer> {
  if @is_lease {
    return [
      ModelOffer { label: "", deposit: 10_000, cost: 50 },
      ModelOffer { label: "", deposit: none, cost: none },
    ]
  }

  first = ModelOffer { label: "", deposit: @first.deposit, cost: @first.cost }
  if @second is some(second) and second != @first {
    [
      ModelOffer { ..first, label: ", 조건 1" },
      ModelOffer { label: ", 조건 2", deposit: second.deposit, cost: second.cost },
    ]
  } else {
    [first]
  }
}

// An offer that isn't out. It fits if it has no reasons.
data Row { line: Int, label: Text, cost: Int?, deposit: Int?, reasons: List<Text> }

fn model_row(line: Int, facts: Facts, offer: ModelOffer, client: Client) -> Row? {
  fee = if facts.is_lease and facts.fee == :included { none } else { facts.fee.on_top }
  total = offer.cost.map(man => man + (fee else 0))
  if client.deposit is some(most) and offer.deposit is some(man) and man > most * 1000 {
    return none
  }

  var reasons = List<Text>()
  match (total, client.cost) {
    (none, _) => reasons.push("가격 미상")
    (some(man), some(most)) if man > most => return none
    (some(man), some(most)) if fee is none =>
      reasons.push("관리비 미상 (여유 {((most - man) * 10_000).with_commas()}원)")
    else => if fee is none { reasons.push("관리비 미상") }
  }

  if client.area is some(tens) {
    match facts.area.range {
      some((_, largest)) if largest < tens * 10 => return none
      some((smallest, _)) if smallest >= tens * 10 => {}
      else => reasons.push("면적 미상")
    }
  }

  Row { line, label: offer.label, cost: total, deposit: offer.deposit, reasons }
}

// Orders every offer of every message, and then keeps each message's first.
fn model(messages: [Facts], client: Client, at_deposit: Won?) -> List<Text> {
  var rows = List<Row>()
  for index, facts in messages {
    rows.append(facts.offers().filter_map(offer => model_row(index + 1, facts, offer, client)))
  }

  priced =
    rows.filter(row => row.cost is not none).sorted_by(row => (row.cost else 0, row.deposit else 0))
  ordered = priced.filter(row => row.reasons.is_empty())
    + priced.filter(row => not row.reasons.is_empty())
    + rows.filter(row => row.cost is none)

  var sections = List<Text>(), seen = Set<Int>(), places = 0
  for row in ordered {
    if seen.has(row.line) { continue }
    seen.add(row.line)
    report = listing.read(messages[row.line - 1].text(), built_in).report(6, at_deposit)
    if row.reasons.is_empty() and row.cost is some(man) {
      places += 1
      sections.push(
        "{places}위 ({row.line}행{row.label}): {(man * 10_000).with_commas()}원\n{report}\n"
      )
    } else {
      sections.push("확인 필요 ({row.line}행{row.label}): {row.reasons.join(", ")}\n{report}\n")
    }
  }

  left_out = messages.size - seen.size
  sections
    + ["전체 {messages.size}건: 적합 {places}, 확인 필요 {seen.size - places}, 제외 {left_out}"]
}

fn expect_as_model(messages: [Facts], client: Client, at_deposit: Won? = none) {
  wanted = Limits {
    max_cost: client.cost.map(man => man * 10_000),
    max_deposit: client.deposit.map(thousands => thousands * 10_000_000),
    min_area: if client.area is some(tens) {
      limits.read_area("{tens}0㎡", built_in)
    } else {
      none
    },
  }

  expect printed(messages.map(facts => facts.text()), wanted, at_deposit)
    == model(messages, client, at_deposit)
}

test "a shortlist agrees with the model" (messages: List<Facts>, client: Client) {
  expect_as_model(messages, client)
  expect_as_model(messages + messages, Client { cost: none, deposit: none, area: none })
}

test "quotes change only a shortlist's reports" (
  messages: List<Facts>,
  client: Client,
  deposit: DepositInThousands,
) {
  expect_as_model(messages, client, deposit * 10_000_000)
}

// The message's heading, or 제외 if it's left out.
fn heading_for_area(text: Text, least: Str) -> Text {
  sections = printed([text], Limits {
    min_area: limits.read_area(least, built_in) else panic("it's an area"),
  })

  if sections is [section, _] { section.lines()[0] } else { "제외" }
}

const placed = "1위 (1행): 500,000원"

test "only pyeong are rounded, in a listing and in a limit" {
  expect heading_for_area("1000/40/5 7평", "23.14㎡") == placed
  expect heading_for_area("1000/40/5 7평", "23.1401㎡") == "제외"
  expect heading_for_area("1000/40/5 8평", "26.45㎡") == placed
  expect heading_for_area("1000/40/5 26.449㎡", "8평") == "제외"
}

test "the largest areas can be compared" {
  expect heading_for_area("1000/40/5 900000000000000평", "900000000000000㎡") == placed
  expect heading_for_area("1000/40/5 900000000000000㎡", "900000000000000평") == "제외"
}

test "two numbered rooms share no area, even with equal offers and no fee" {
  expect heading_for_area("101호 500/40 {each(5, 9)}평, 202호 500/40", "7평")
    == "확인 필요 (1행): 관리비 미상, 면적 미상"
}

test "the limits of the rule for areas" {
  expect heading_for_area("1000/40/5 테라스 3평", "7평") == "제외"
  expect heading_for_area("1000/40/5 전용 20 남향 10평", "7평") == placed
  expect heading_for_area("101호 9평, 202호 1000/40/5", "7평") == placed
  expect heading_for_area("1000/40/5 계약 면적 9평 대지 30평", "7평")
    == "확인 필요 (1행): 면적 미상"
}

test "only the flag beside a 전세 hides an offer, which has no number" {
  wanted = Limits { max_deposit: 10_000_000 }
  expect printed(["전세 2억 또는 5000/60, 월세 90"], wanted)[0]
    .starts_with("확인 필요 (1행): 가격 미상\n")
  expect printed(["5000/35 또는 123/45"], wanted) == ["전체 1건: 적합 0, 확인 필요 0, 제외 1"]
}
