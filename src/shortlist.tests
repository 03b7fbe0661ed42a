// Writes messages from known facts, and compares their shortlist with a plain model's.
import server/scenarios { CommandResult, run_command }
import ./helpers { built_in }
import ./main { with_tool }

fn printed(messages: [Text], wanted: Limits, at_deposit: Won? = none) -> List<Text> {
  var shortlist = Shortlist(wanted, 6, at_deposit)
  for index, text in messages { shortlist.add(index + 1, listing.read(text, built_in)) }
  shortlist.sections()
}

// Money is in 만원. At 6%, each 1000 of a deposit costs 5 a month, so many costs are equal.
table OfferWords | text: Str             | deposit: Int? | cost: Int? {
  cheap          | "보증금 1000 월세 40" | 1000          | 45
  low_deposit    | "보증금 1000 월세 45" | 1000          | 50
  high_deposit   | "보증금 2000 월세 40" | 2000          | 50
  no_deposit     | "보증금 0 월세 55"    | 0             | 55
  deposit_alone  | "보증금 2000"         | 2000          | none
  rent_alone     | "월세 90"             | none          | none
}

table FeeWords | text: Str | on_top: Int? {
  charged      | "관5"     | 5
  included     | "관포"    | 0
  unmentioned  | ""        | none
}

// The least and the most of the areas that count, in ㎡.
table AreaWords | text: Str          | range: (Int, Int)? {
  large         | "30㎡"             | (30, 30)
  exclusive     | "30㎡ 전용 20㎡"   | (20, 20)
  mixed         | "30㎡ 테라스 20㎡" | (20, 30)
  supply_only   | "공급 30㎡"        | none
  unmentioned   | ""                 | none
}

// One that `is_lease` offers just a 전세 of 1억, and has a flagged pair.
data Facts {
  first: OfferWords,
  second: OfferWords?,
  is_lease: Bool,
  fee: FeeWords,
  area: AreaWords,
}

type CostLimit = Int where 44 <= it <= 60         // in 만원
type DepositInThousands = Int where 0 <= it <= 2  // in 천만원
type AreaLimit = Int where 2 <= it <= 4           // in tens of ㎡
data Client { cost: CostLimit?, deposit: DepositInThousands?, area: AreaLimit? }

data ModelOffer { label: Text, deposit: Int?, cost: Int? }

fn Facts.text(self) -> Text {
  other = if @second is some(terms) { " 또는 {terms.text}" } else { "" }
  prices = if @is_lease { "전세 1억, 1000/50" } else { "{@first.text}{other}" }
  "{prices} 남향 {@area.text} {@fee.text}"
}

fn Facts.offers(self) -> List<ModelOffer> {
  if @is_lease {
    return [
      ModelOffer { label: "", deposit: 10_000, cost: 50 },
      ModelOffer { label: "", deposit: none, cost: none },
    ]
  }

  first = ModelOffer { label: "", deposit: @first.deposit, cost: @first.cost }
  if @second is some(second) and second != @first {
    [
      ModelOffer { ..first, label: ", 조건 1" },
      ModelOffer { label: ", 조건 2", deposit: second.deposit, cost: second.cost },
    ]
  } else {
    [first]
  }
}

// An offer that isn't out. It fits if it has no reasons.
data Row { line: Int, label: Text, cost: Int?, deposit: Int?, reasons: List<Text> }

fn model_row(line: Int, facts: Facts, offer: ModelOffer, client: Client) -> Row? {
  fee = if facts.is_lease and facts.fee == :included { none } else { facts.fee.on_top }
  total = offer.cost.map(man => man + (fee else 0))
  if client.deposit is some(most) and offer.deposit is some(man) and man > most * 1000 {
    return none
  }

  var reasons = List<Text>()
  match (total, client.cost) {
    (none, _) => reasons.push("가격 미상")
    (some(man), some(most)) if man > most => return none
    (some(man), some(most)) if fee is none =>
      reasons.push("관리비 미상 (여유 {((most - man) * 10_000).with_commas()}원)")
    else => if fee is none { reasons.push("관리비 미상") }
  }

  if client.area is some(tens) {
    match facts.area.range {
      some((_, largest)) if largest < tens * 10 => return none
      some((smallest, _)) if smallest >= tens * 10 => {}
      else => reasons.push("면적 미상")
    }
  }

  Row { line, label: offer.label, cost: total, deposit: offer.deposit, reasons }
}

// Orders every offer of every message, and then keeps each message's first.
fn model(messages: [Facts], client: Client, at_deposit: Won?) -> List<Text> {
  var rows = List<Row>()
  for index, facts in messages {
    rows.append(facts.offers().filter_map(offer => model_row(index + 1, facts, offer, client)))
  }

  priced =
    rows.filter(row => row.cost is not none).sorted_by(row => (row.cost else 0, row.deposit else 0))
  ordered = priced.filter(row => row.reasons.is_empty())
    + priced.filter(row => not row.reasons.is_empty())
    + rows.filter(row => row.cost is none)

  var sections = List<Text>(), seen = Set<Int>(), places = 0
  for row in ordered {
    if seen.has(row.line) { continue }
    seen.add(row.line)
    report = listing.read(messages[row.line - 1].text(), built_in).report(6, at_deposit)
    if row.reasons.is_empty() and row.cost is some(man) {
      places += 1
      sections.push(
        "{places}위 ({row.line}행{row.label}): {(man * 10_000).with_commas()}원\n{report}\n"
      )
    } else {
      sections.push("확인 필요 ({row.line}행{row.label}): {row.reasons.join(", ")}\n{report}\n")
    }
  }

  left_out = messages.size - seen.size
  sections
    + ["전체 {messages.size}건: 적합 {places}, 확인 필요 {seen.size - places}, 제외 {left_out}"]
}

fn expect_as_model(messages: [Facts], client: Client, at_deposit: Won? = none) {
  wanted = Limits {
    max_cost: client.cost.map(man => man * 10_000),
    max_deposit: client.deposit.map(thousands => thousands * 10_000_000),
    min_area: if client.area is some(tens) {
      limits.read_area("{tens}0㎡", built_in)
    } else {
      none
    },
  }

  expect printed(messages.map(facts => facts.text()), wanted, at_deposit)
    == model(messages, client, at_deposit)
}

test "a shortlist agrees with the model" (messages: List<Facts>, client: Client) {
  expect_as_model(messages, client)
  expect_as_model(messages + messages, Client { cost: none, deposit: none, area: none })
}

test "quotes change only a shortlist's reports" (
  messages: List<Facts>,
  client: Client,
  deposit: DepositInThousands,
) {
  expect_as_model(messages, client, deposit * 10_000_000)
}

// The message's heading, or 제외 if it's left out.
fn heading_for_area(text: Text, least: Str) -> Text {
  sections = printed([text], Limits {
    min_area: limits.read_area(least, built_in) else panic("it's an area"),
  })

  if sections is [section, _] { section.lines()[0] } else { "제외" }
}

const placed = "1위 (1행): 500,000원"

test "only pyeong are rounded, in a listing and in a limit" {
  expect heading_for_area("1000/40/5 7평", "23.14㎡") == placed
  expect heading_for_area("1000/40/5 7평", "23.1401㎡") == "제외"
  expect heading_for_area("1000/40/5 8평", "26.45㎡") == placed
  expect heading_for_area("1000/40/5 26.449㎡", "8평") == "제외"
}

test "the largest areas can be compared" {
  expect heading_for_area("1000/40/5 900000000000000평", "900000000000000㎡") == placed
  expect heading_for_area("1000/40/5 900000000000000㎡", "900000000000000평") == "제외"
}

test "two numbered rooms share no area, even with equal offers and no fee" {
  expect heading_for_area("101호 500/40 {each(5, 9)}평, 202호 500/40", "7평")
    == "확인 필요 (1행): 관리비 미상, 면적 미상"
}

test "the limits of the rule for areas" {
  expect heading_for_area("1000/40/5 테라스 3평", "7평") == "제외"
  expect heading_for_area("1000/40/5 전용 20 남향 10평", "7평") == placed
  expect heading_for_area("101호 9평, 202호 1000/40/5", "7평") == placed
  expect heading_for_area("1000/40/5 계약 면적 9평 대지 30평", "7평")
    == "확인 필요 (1행): 면적 미상"
}

test "only the flag beside a 전세 hides an offer, which has no number" {
  wanted = Limits { max_deposit: 10_000_000 }
  expect printed(["전세 2억 또는 5000/60, 월세 90"], wanted)[0]
    .starts_with("확인 필요 (1행): 가격 미상\n")
  expect printed(["5000/35 또는 123/45"], wanted) == ["전체 1건: 적합 0, 확인 필요 0, 제외 1"]
}

test "a shortlist has the complete costs first, and then those to check" with scenarios {
  with_tool(() => {
    input = """
      망원동 1000/65 관5
      안녕하세요
      봉천동 300/35

      신림동 500/45 관7 3/5 남향
      상도동 전세 1억8천 관3

      """
    output = """
      1위 (5행): 540,833원
      신림동 보증금 5,000,000원 월세 450,000원 관리비 70,000원 3/5[확인] 남향
        조건: 보증금 5,000,000원, 월세 450,000원
        관리비: 70,000원
        환산 월비용: 540,833원 (전환율 연 5%)
        확인: 3/5 (가격인지 층이나 날짜인지 알 수 없음)

      2위 (1행): 741,667원
      망원동 보증금 10,000,000원 월세 650,000원 관리비 50,000원
        조건: 보증금 10,000,000원, 월세 650,000원
        관리비: 50,000원
        환산 월비용: 741,667원 (전환율 연 5%)

      3위 (6행): 780,000원
      상도동 전세 180,000,000원 관리비 30,000원
        조건: 전세 보증금 180,000,000원
        관리비: 30,000원
        환산 월비용: 780,000원 (전환율 연 5%)

      확인 필요 (3행): 관리비 미상
      봉천동 보증금 3,000,000원 월세 350,000원
        조건: 보증금 3,000,000원, 월세 350,000원
        관리비: 미상
        환산 월비용: 362,500원 + 관리비 미상 (전환율 연 5%)

      확인 필요 (2행): 가격 미상
      안녕하세요
        조건: 보증금 미상, 월세 미상
        관리비: 미상
        환산 월비용: 미상

      전체 5건: 적합 3, 확인 필요 2, 제외 0

      """
    expect run_command("--rate 5 --rank", input: input) == CommandResult { stdout: output }
  })
}

test "an empty shortlist still has its counts" with scenarios {
  with_tool(() => {
    for input in ["", "\n \n"] {
      expect run_command("-r 5 --rank", input: input)
        == CommandResult { stdout: "전체 0건: 적합 0, 확인 필요 0, 제외 0\n" }
    }
  })
}

test "a cost that equals the limit meets it, and equal costs go by the deposit" with scenarios {
  with_tool(() => {
    input = """
      망원동 2400/45 관5
      합정동 1200/55 관포
      성산동 1200/50 관5
      연남동 1200/55
      서교동 1200/56
      상도동 전세 1억2천 관포

      """
    output = """
      1위 (2행): 600,000원
      합정동 보증금 12,000,000원 월세 550,000원 관리비 포함
        조건: 보증금 12,000,000원, 월세 550,000원
        관리비: 포함
        환산 월비용: 600,000원 (전환율 연 5%)

      2위 (3행): 600,000원
      성산동 보증금 12,000,000원 월세 500,000원 관리비 50,000원
        조건: 보증금 12,000,000원, 월세 500,000원
        관리비: 50,000원
        환산 월비용: 600,000원 (전환율 연 5%)

      3위 (1행): 600,000원
      망원동 보증금 24,000,000원 월세 450,000원 관리비 50,000원
        조건: 보증금 24,000,000원, 월세 450,000원
        관리비: 50,000원
        환산 월비용: 600,000원 (전환율 연 5%)

      확인 필요 (6행): 관리비 미상 (여유 100,000원)
      상도동 전세 120,000,000원 관리비 포함
        조건: 전세 보증금 120,000,000원
        관리비: 포함
        환산 월비용: 500,000원 + 관리비 미상 (전환율 연 5%)

      확인 필요 (4행): 관리비 미상 (여유 0원)
      연남동 보증금 12,000,000원 월세 550,000원
        조건: 보증금 12,000,000원, 월세 550,000원
        관리비: 미상
        환산 월비용: 600,000원 + 관리비 미상 (전환율 연 5%)

      전체 6건: 적합 3, 확인 필요 2, 제외 1

      """
    expect run_command("--rate 5 --rank --max-cost 600000", input: input)
      == CommandResult { stdout: output }
  })
}

test "one offer has to meet both limits, unless a flag may hide another" with scenarios {
  with_tool(() => {
    input = """
      전세 2억, 1000/50 관5
      1000/65 또는 5000/35 관5
      보증금 5000
      전세 2억 관5

      """
    output = """
      확인 필요 (1행): 가격 미상
      전세 200,000,000원, 1000/50[확인] 관리비 50,000원
        조건: 전세 보증금 200,000,000원
        관리비: 50,000원
        환산 월비용: 883,333원 (전환율 연 5%)
        확인: 1000/50 (전세 매물이라 월세로 읽지 않음)

      전체 4건: 적합 0, 확인 필요 1, 제외 3

      """
    expect run_command("--rate 5 --rank --max-cost 65만5천 --max-deposit 3천", input: input)
      == CommandResult { stdout: output }
  })
}

test "the area is the 전용 or the unlabelled one, unless that's in doubt" with scenarios {
  with_tool(() => {
    input = """
      500/40 관5 전용 23.14㎡
      500/41 관5 10평 전용 20㎡
      500/42 관5 공급 15평
      500/43 관5 8평 테라스 3평
      101호 1000/65 관5 5평, 202호 500/40

      """
    output = """
      1위 (1행): 470,833원
      보증금 5,000,000원 월세 400,000원 관리비 50,000원 전용 23.14㎡
        조건: 보증금 5,000,000원, 월세 400,000원
        관리비: 50,000원
        면적: 전용 23.14㎡
        환산 월비용: 470,833원 (전환율 연 5%)

      확인 필요 (5행, 조건 2): 관리비 미상, 면적 미상
      101호 보증금 10,000,000원 월세 650,000원 관리비 50,000원 5평, 202호 보증금 5,000,000원 월세 400,000원
        조건 1: 보증금 10,000,000원, 월세 650,000원
        조건 2: 보증금 5,000,000원, 월세 400,000원
        관리비: 미상 (원문 확인)
        면적: 5평 (16.53㎡)
        환산 월비용 1: 691,667원 + 관리비 미상 (전환율 연 5%)
        환산 월비용 2: 420,833원 + 관리비 미상 (전환율 연 5%)

      확인 필요 (3행): 면적 미상
      보증금 5,000,000원 월세 420,000원 관리비 50,000원 공급 15평
        조건: 보증금 5,000,000원, 월세 420,000원
        관리비: 50,000원
        면적: 공급 15평 (49.59㎡)
        환산 월비용: 490,833원 (전환율 연 5%)

      확인 필요 (4행): 면적 미상
      보증금 5,000,000원 월세 430,000원 관리비 50,000원 8평 테라스 3평
        조건: 보증금 5,000,000원, 월세 430,000원
        관리비: 50,000원
        면적: 8평 (26.45㎡), 3평 (9.92㎡)
        환산 월비용: 500,833원 (전환율 연 5%)

      전체 5건: 적합 1, 확인 필요 3, 제외 1

      """
    expect run_command("--rate 5 --rank --min-area 7평", input: input)
      == CommandResult { stdout: output }
  })
}

test "a shortlist with all three limits" with scenarios {
  with_tool(() => {
    input = """
      망원동 1000/65 또는 2000/55 관5 8평
      성산동 월세 50 9평
      신림동 500/45 관7 7평
      합정동 1000/65
      상도동 전세 1억2천 관3 15평

      """
    output = """
      1위 (3행): 540,833원
      신림동 보증금 5,000,000원 월세 450,000원 관리비 70,000원 7평
        조건: 보증금 5,000,000원, 월세 450,000원
        관리비: 70,000원
        면적: 7평 (23.14㎡)
        환산 월비용: 540,833원 (전환율 연 5%)

      2위 (1행, 조건 2): 683,333원
      망원동 보증금 10,000,000원 월세 650,000원 또는 보증금 20,000,000원 월세 550,000원 관리비 50,000원 8평
        조건 1: 보증금 10,000,000원, 월세 650,000원
        조건 2: 보증금 20,000,000원, 월세 550,000원
        관리비: 50,000원
        면적: 8평 (26.45㎡)
        환산 월비용 1: 741,667원 (전환율 연 5%)
        환산 월비용 2: 683,333원 (전환율 연 5%)

      확인 필요 (4행): 관리비 미상 (여유 8,333원), 면적 미상
      합정동 보증금 10,000,000원 월세 650,000원
        조건: 보증금 10,000,000원, 월세 650,000원
        관리비: 미상
        환산 월비용: 691,667원 + 관리비 미상 (전환율 연 5%)

      확인 필요 (2행): 가격 미상
      성산동 월세 500,000원 9평
        조건: 보증금 미상, 월세 500,000원
        관리비: 미상
        면적: 9평 (29.75㎡)
        환산 월비용: 미상

      전체 5건: 적합 2, 확인 필요 2, 제외 1

      """
    expect run_command(
      "--rate 5 --rank --max-cost 70 --max-deposit 3000 --min-area 7평",
      input: input,
    ) == CommandResult { stdout: output }
  })
}

test "a shortlist of paragraphs, with the office's glossary" with scenarios {
  with_tool(() => {
    scenarios.write_file("office.txt", "전# = 전세\n")
    input = """

      망원동 원룸
      1000/65
      관5


      상도동
      전9000 관무

      """
    output = """
      1위 (7행): 337,500원
      상도동 | 전세 90,000,000원 관리비 0원
        조건: 전세 보증금 90,000,000원
        관리비: 0원
        환산 월비용: 337,500원 (전환율 연 4.5%)

      2위 (2행): 737,500원
      망원동 원룸 | 보증금 10,000,000원 월세 650,000원 | 관리비 50,000원
        조건: 보증금 10,000,000원, 월세 650,000원
        관리비: 50,000원
        환산 월비용: 737,500원 (전환율 연 4.5%)

      전체 2건: 적합 2, 확인 필요 0, 제외 0

      """
    expect run_command(
      "--rate 4.5 --paragraphs --glossary office.txt --rank --max-deposit 1억5천",
      input: input,
    ) == CommandResult { stdout: output }
  })
}

test "neither a mention of 전세 nor a change to the price wins a shortlist" with scenarios {
  with_tool(() => {
    input = """
      보증금 1000 월세 문의 관5 (전세 안됩니다)
      보증금 1000 월세 60~65 관5 (전세 안됩니다)
      1000/65 관5 (보증금 1000만원을 올리면 월세 5만원이 인하됩니다)
      1000/65 관5 (1000에 5 차감)
      500/40 관5

      """
    output = """
      1위 (5행): 475,000원
      보증금 5,000,000원 월세 400,000원 관리비 50,000원
        조건: 보증금 5,000,000원, 월세 400,000원
        관리비: 50,000원
        환산 월비용: 475,000원 (전환율 연 6%)

      확인 필요 (1행): 가격 미상
      보증금 10,000,000원 월세 문의 관리비 50,000원 (전세 안됩니다)
        조건: 보증금 10,000,000원, 월세 미상
        관리비: 50,000원
        환산 월비용: 미상

      확인 필요 (2행): 가격 미상
      보증금 10,000,000원 월세 60~65[확인] 관리비 50,000원 (전세 안됩니다)
        조건: 보증금 10,000,000원, 월세 미상
        관리비: 50,000원
        환산 월비용: 미상
        확인: 60~65 (범위로 적혀 있어 하나로 정할 수 없음)

      전체 5건: 적합 1, 확인 필요 2, 제외 2

      """
    expect run_command("--rate 6 --rank --max-cost 50", input: input)
      == CommandResult { stdout: output }
  })
}
