// Writes listings from known facts, in many styles and orders, and expects the facts back.
import random
import server/scenarios { CommandResult, run_command }
import ./helpers { built_in, is_flagged, rewritten }
import ./main { with_tool }
import ./spelling { Style, spell_section }
import ./terms { Count, Rent }

type DepositInHundreds = Int where 3 <= it <= 99
type Small = Int where 1 <= it <= 40
type DepositInEok = Int where 0 <= it <= 30
type BasisPoints = Int where 0 <= it <= 10_000

table Layout   | pattern: Str {
  slash        | "D/R"
  spaced_slash | "D / R"
  spoken       | "D에 R"
  short_labels | "보D 월R"
  full_labels  | "보증금: D, 월세: R"
  deposit_only | "전세 D"
}

table Extra | text: Str {
  place     | "천호동 123-4"
  floors    | "3/5층"
  date      | "3/15 입주"
  phone     | "010-1234-5678"
  walk      | "역 5분"
  room      | "301호"
  loan      | "융자 3000만원"
  parking   | "주차비 월 3만원"
  wing      | "동관 301"
  anyone    | "성별 무관 20"
  minutes   | "도보 10"
  mobile    | "010 1234 5600"
}

// Money is in 만원.
data Facts {
  eok: DepositInEok,
  hundreds: DepositInHundreds,
  rent: Rent,
  fee: Small?,
  pyeong: Small?,
  layout: Layout,
  style: Style,
  extras: List<Extra>,
}

fn write(facts: Facts, seed: u32) -> Text {
  eok = if facts.eok == 0 { "" } else { "{spell_section(facts.eok, facts.style)}억" }
  var fields: List<Text> = [
    facts.layout.pattern
      .replace("D", eok + spell_section(facts.hundreds * 100, facts.style))
      .replace("R", spell_section(facts.rent, facts.style)),
  ]
  if facts.fee is some(fee) { fields.push("관{fee}") }
  if facts.pyeong is some(pyeong) { fields.push("{pyeong}평") }
  for extra in facts.extras.first_items(4) { fields.push(extra.text) }
  var rng = random.new(seed)
  rng.shuffle(edit fields)
  fields.join(if seed % 2 == 0 { " " } else { ", " })
}

fn expected_summary(facts: Facts, rate: BasisPoints) -> List<Text> {
  deposit = facts.eok * 100_000_000 + facts.hundreds * 1_000_000
  rent = if facts.layout == :deposit_only { 0 } else { facts.rent * 10_000 }
  fee = (facts.fee else 0) * 10_000
  var lines: List<Text> = [
    if facts.layout == :deposit_only {
      "조건: 전세 보증금 {deposit.with_commas()}원"
    } else {
      "조건: 보증금 {deposit.with_commas()}원, 월세 {rent.with_commas()}원"
    },
    if facts.fee is none { "관리비: 미상" } else { "관리비: {fee.with_commas()}원" },
  ]
  if facts.pyeong is some(pyeong) {
    lines.push("면적: {pyeong}평 ({(F64(pyeong) * 3.3057851).to_fixed(2)}㎡)")
  }

  total = rent + fee + (deposit * rate + 60_000) / 120_000
  missing = if facts.fee is none { " + 관리비 미상" } else { "" }
  lines.push("환산 월비용: {total.with_commas()}원{missing} (전환율 연 {F64(rate) / 100.0}%)")
  lines
}

// The last syllable of 백일 or 이백이 could be a word's ending.
fn rent_is_in_doubt(facts: Facts) -> Bool {
  facts.layout != :deposit_only and facts.style == :words and facts.rent is 101 | 102 | 201 | 202
}

fn expect_facts_back(facts: Facts, seed: u32, rate: BasisPoints) {
  report = read(write(facts, seed), built_in).report(cost.Percent.units(rate * 100))

  // A 전세 under 500만 is flagged, since its unit is in doubt.
  if facts.layout == :deposit_only and facts.eok == 0 and facts.hundreds < 5 {
    expect report.contains("[확인]") and report.contains("조건: 전세 보증금 미상")
    return
  }

  if rent_is_in_doubt(facts) {
    expect report.contains("{spell_section(facts.rent, :words)}[확인]")
    expect report.contains("월세 미상") and report.contains("환산 월비용: 미상")
    return
  }

  expect report.lines()[1..].map(line => Text(line.trim())) == expected_summary(facts, rate)
}

test "a listing gives back the facts that it was written from" (
  facts: Facts,
  seed: u32,
  rate: BasisPoints,
) {
  expect_facts_back(facts, seed, rate)
}

test "a listing with the smallest deposits gives back its facts, in each layout and style" {
  facts = Facts {
    eok: 0,
    hundreds: each(3, 4, 5),
    rent: 13,
    fee: none,
    pyeong: none,
    layout: each(Layout.all),
    style: each(Style.all),
    extras: [],
  }

  expect_facts_back(facts, 0, 500)
}

test "a listing whose rent ends in 일 or 이 gives back its facts, unless that could be an ending" {
  facts = Facts {
    eok: 0,
    hundreds: 10,
    rent: each(61, 62, 101, 102, 111, 201, 202),
    fee: none,
    pyeong: none,
    layout: each(Layout.all),
    style: each(Style.all),
    extras: [],
  }

  expect_facts_back(facts, 0, 500)
}

fn expected_quote(facts: Facts, rate: BasisPoints, at_deposit: Int) -> Text {
  deposit = facts.eok * 100_000_000 + facts.hundreds * 1_000_000
  is_lease = facts.layout == :deposit_only
  if (is_lease and deposit < 5_000_000) or rent_is_in_doubt(facts) { return "미상" }
  rent = (if is_lease { 0 } else { facts.rent * 10_000 })
    + (deposit * rate + 60_000) / 120_000
    - (at_deposit * rate + 60_000) / 120_000
  if rent < 0 or (is_lease and rent != 0) { return "불가" }
  "보증금 {at_deposit.with_commas()}원, 월세 {rent.with_commas()}원"
}

test "a listing's quote follows from the facts that it was written from" (
  facts: Facts,
  seed: u32,
  rate: BasisPoints,
  other_deposit: u32,
) {
  listing = read(write(facts, seed), built_in)
  for deposit in [Int(other_deposit), facts.eok * 100_000_000 + facts.hundreds * 1_000_000] {
    expect listing.report(cost.Percent.units(rate * 100), deposit)
      .lines()
      .has("  조정 조건: {expected_quote(facts, rate, deposit)}")
  }
}

test "a count after a deposit is never added to it, and a pair of counts is never a rent" (
  eok: Small,
  count: Count,
  other: Count,
  style: Style,
) {
  deposit: Offer = :deposit_only(eok * 100_000_000)
  spelled = spell_section(count, style)
  for rest in [
    "{spelled} 세대",
    "{spelled}세대",
    "{count} 준공",
    "{count}가구",
    "세대수 {spelled}/{other}",
    "{count}/{other}",
  ] {
    listing = read("전세 {eok}억 {rest}", built_in)
    is_flagged = listing.report(5).lines()[0].contains("[확인]")
    expect listing.offers == [deposit] or (is_flagged and listing.offers == [:deposit_only(none)])
  }
}

const scraps = "전세,월세,보,월,관,관리비,포함,별도,없음,수도,입주,층,평,원,에,억,만,천,오,0,3,15,65,1000,1.5,/,/,~,-,+,:,(,), , , ,또는"

fn jumble(picks: [u8], source: Str = scraps) -> Text {
  all = source.split(',').list()
  picks.map(pick => all[Int(pick) % all.size]).join("")
}

test "no jumble of listing words breaks the rules" (picks: List<u8>) {
  text = jumble(picks)
  listing = read(text, built_in)
  line = listing.report(5).lines()[0]
  if not text.contains("관") and not text.contains("/") and not text.contains("+") {
    expect listing.fee == :unknown
  }

  // Nothing is dropped or reordered.
  written = listing.phrases.map(phrase => phrase.gap + phrase.written).join("")
  if not text.contains("관") and not text.contains("보") { expect written == text.trim() }

  // The printed line keeps all that wasn't expanded, and has a flag for each doubt and no other.
  kept = listing.phrases.map(phrase => match phrase.meaning {
    :text | :word(_) => phrase.gap + phrase.written
    :doubt(_) => "{phrase.gap}{phrase.written}[확인]"
    else => phrase.gap
  })

  expect is_subsequence(kept.join(""), line)
  expect line.count("[확인]") == listing.phrases.count(phrase => phrase.meaning is :doubt(_))
}

test "quotes come between the costs and the flags, and change no other line" (
  picks: List<u8>,
  deposit: Won,
  rate: Rate,
) {
  listing = read(jumble(picks), built_in)
  usual = listing.report(rate).lines()
  last_cost = usual.find_last_where(line => line.starts_with("  환산 월비용")) else panic("no cost")
  quoted = listing.report(rate, deposit).lines()
  start = last_cost + 1
  end = start + listing.offers.size
  expect quoted[..start] == usual[..start] and quoted[end..] == usual[start..]
  expect quoted[start..end].map(line => Text(line.cut(':').0))
    == usual[1..1 + listing.offers.size].map(line => line.cut(':').0.replace("조건", "조정 조건"))
}

// Whether the characters of `part` are all in `whole`, in order.
fn is_subsequence(part: Str, whole: Str) -> Bool {
  wanted = part.char_list()
  var found = 0
  for c in whole.chars {
    if wanted.get(found) == c { found += 1 }
  }

  found == wanted.size
}

const wordy_scraps = "전세,월세,보증금,월,관리비,포함,별도,수도,입주,층,평,원,에,김,동,무관,도보,A,/,~,-,+,:,(,), , , ,또는"

test "a jumble with no number is printed exactly as it was" (picks: List<u8>) {
  text = jumble(picks, wordy_scraps)
  expect rewritten(text) == text.trim()
}

table Bystander | text: Str {
  name          | "김보관"
  numeric_name  | "박천만"
  title         | "권 실장"
  building      | "동관 301호"
  mobile        | "010-1234-5600"
  spaced_mobile | "010 1234 5600"
  dotted_mobile | "010.1234.5600"
  solid_mobile  | "01012345600"
  landline      | "02)123-4500"
  abroad        | "+82 10 1234 5600"
  link          | "https://a.example/1000/65"
}

test "a name, a phone number or a link is printed as it was, whatever is beside it" (
  before: List<u8>,
  after: List<u8>,
) {
  for bystander in Bystander.all {
    line = rewritten("{jumble(before)} {bystander.text} {jumble(after)}")
    expect " {line} ".contains(" {bystander.text} ")
  }
}

test "a phone number is no amount, and leaves those beside it alone" {
  phone = each(Bystander.mobile, :spaced_mobile, :dotted_mobile, :landline, :abroad).text
  text = each(
    "{phone} 전세",
    "00 {phone} 전세",
    "전세 {phone}",
    "관리비 {phone}",
    "홍길동 권 {phone}",
    "{phone}/{phone}",
  )
  expect rewritten(text) == text
  expect rewritten("월세 65 {phone}") == "월세 650,000원 {phone}"
  expect rewritten("1000/65/{phone}") == "보증금 10,000,000원 월세 650,000원/{phone}"
  expect rewritten("전세 2억 5000 {phone}") == "전세 250,000,000원 {phone}"
}

test "any text is reported, and can't drive the terminal" (text: Text) {
  expect not read(text, built_in).report(5).replace("\n", "").has_controls()
}

test "full-width prices are read beside a name, a phone number and a link" with scenarios {
  with_tool(() => {
    input = """
      김보관 010-1234-5678 https://a.example/1000/65 ５００\u{ff0f}４０ 풀옵

      """
    output = """
      김보관 010-1234-5678 https://a.example/1000/65 보증금 5,000,000원 월세 400,000원 풀옵션
        조건: 보증금 5,000,000원, 월세 400,000원
        관리비: 미상
        환산 월비용: 425,000원 + 관리비 미상 (전환율 연 6%)


      """
    expect run_command("--rate 6", input: input) == CommandResult { stdout: output }
  })
}
