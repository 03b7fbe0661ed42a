import server/scenarios { CommandResult, run_command }
import ./helpers { expect_flagged, is_flagged, listing_of, rewritten }
import ./main { with_tool }
import ./spelling { Style, spell_section, with_spaces }
import ./terms {
  DepositInTens, EokDigit, Rent, Terms, expect_nothing_false, is_read_in_full, ordinary_words,
  samples,
}

test "a part of a number isn't taken for the whole amount" {
  (before, amount) = each(("1,", "2억"), ("3,", "4천만원"), ("전세 .", "5억"), ("1천 ", "500/50"))
  expect_flagged(before, amount, "")
  expect rewritten("반전세 1억 300/50") == "반전세 100,000,000원 300/50[확인]"
  text = each("전세 이삼억", "보증금 이삼천")
  expect rewritten(text) == text
}

test "what only touches an amount doesn't put it in doubt" {
  expect rewritten("보증금이삼천") == "보증금이 30,000,000원"
  expect rewritten("3층,2억 전세") == "3층,200,000,000원 전세"
  expect rewritten("남향.2억 전세") == "남향.200,000,000원 전세"
  expect rewritten("관리비 5만 1000/65") == "관리비 50,000원 보증금 10,000,000원 월세 650,000원"
  expect rewritten("월세 65 주인 거주") == "월세 650,000원 주인 거주"
}

test "neither half of a number with a space in it is taken for the whole" {
  (before, amount, after) = each(
    ("3천 ", "500", " 전세"),
    ("2천 ", "500만원", ""),
    ("", "1000/백", " 이십"),
    ("", "1000/5", ",60"),
    ("월세 ", "오십", " 오"),
    ("십 ", "팔", "평"),
    ("7,", "8", "평"),
    (".", "5", "평"),
  )
  expect_flagged(before, amount, after)
}

test "wherever an amount has spaces, it's read whole or flagged" (
  eok: EokDigit,
  tens: DepositInTens,
  rent: Rent,
  style: Style,
  bits: u8,
) {
  deposit = eok * 10_000 + tens * 10
  head = if eok == 0 { "" } else { "{eok}억" }
  held = with_spaces(head + spell_section(tens * 10, style), bits)
  paid = with_spaces(spell_section(rent, style), bits >> 4)
  for text in [
    "전세 {held}",
    "{held}만 전세",
    "{held}만원 전세",
    "{held}만/{paid}",
    "{held}만원에 {paid}만원",
    "보증금 {held} 월세 {paid}",
    "{held}만/월세 {paid}",
  ] {
    terms = Terms { deposit, rent: if text.contains("전세") { none } else { rent } }
    expect_nothing_false(text, terms)
    expect is_read_in_full(text, terms) or is_flagged(text)
  }
}

test "a plain price may have a word attached" {
  expect rewritten("1000/65남향") == "보증금 10,000,000원 월세 650,000원 남향"
  expect rewritten("전세2억급매") == "전세 200,000,000원 급매"
  expect rewritten("월세 65 원투룸") == "월세 650,000원 원투룸"
  expect rewritten("월세 65만원쯤") == "월세 650,000원쯤"
}

test "a known word that's attached to an amount keeps its first syllable" {
  expect rewritten("500/40원룸임대") == "보증금 5,000,000원 월세 400,000원 원룸임대"
  expect rewritten("전세 2억 5천대출가능") == "전세 250,000,000원 대출가능"
  expect rewritten("관리비5만주차불가") == "관리비 50,000원 주차불가"
  expect rewritten("30/30층간소음") == "30/30[확인] 층간소음"
}

test "an amount is flagged if it may end inside a word" {
  (before, amount, after) = each(
    ("전세 ", "2억", " 5천남향"),
    ("전세 ", "2억", " 오천급매"),
    ("전세 ", "2억", " 5000동향"),
    ("전세 ", "2억구", "로"),
    ("", "500/40원", "효로"),
  )
  expect_flagged(before, amount, after)
}

test "a word that's attached to an amount never changes it" {
  (text, terms) = each(samples)
  for word in ordinary_words { expect_nothing_false(text + word, terms) }
}

test "an amount still goes on after a space where no word says otherwise" {
  after = each("", ", 준공 2020", " 남향", " 3층", " 주차 가능", " 즉시 입주")
  expect rewritten("전세 2억 5000{after}") == "전세 250,000,000원{after}"
  expect rewritten("전세 2억 1500 대단지") == "전세 215,000,000원 대단지"
  word = each("망원동", "명동", "주인 거주")
  expect rewritten("전세 2억 5천 {word}") == "전세 250,000,000원 {word}"
  expect rewritten(each("전세 1억 2020만 준공", "전세 1억 2020 만원 준공"))
    == "전세 120,200,000원 준공"
}

test "an amount doesn't take in a count, a year or a room that follows it" {
  (before, amount, after) = each(
    ("전세 ", "2억 1500", " 세대"),
    ("전세 ", "2억 1500", "가구"),
    ("전세 ", "2억 1천", " 세대"),
    ("전세 ", "2억 1천", " 여 세대"),
    ("전세 ", "2억 구천", "이 세대"),
    ("전세 ", "2억 500", " 미터"),
    ("전세 ", "1억 2020", " 준공"),
    ("전세 ", "1억 2000", " 준공"),
    ("전세 ", "1억 2020", " 신축"),
    ("전세 ", "1억 1010", ""),
    ("", "1억 2020", " 전세"),
    ("", "1억 2020/50", ""),
    ("", "1000/65만 1천", " 세대"),
    ("관리비 ", "5만 3천", " 세대"),
    ("보증금 ", "3천 5백", " 가구"),
  )
  expect_flagged(before, amount, after)
}

test "the 만 of an age isn't a unit" {
  expect rewritten("관리비 5000 만 19세 이상") == "관리비 5,000원 만 19세 이상"
}

type Fifties = Int where 10 <= it <= 199

test "round digits after 억 are the rest of the amount before any ordinary word" (
  fifties: Fifties,
) {
  man = fifties * 50
  for word in ordinary_words + ["역세권", "망원동", "방2", "대단지", "가능", "LH"] {
    expect is_read_in_full("전세 1억 {man} {word}", Terms { deposit: 10_000 + man })
    expect is_read_in_full("월세 65 보증금 2억 {man.with_commas()} {word}", Terms {
      deposit: 20_000 + man,
      rent: 65,
    })

    expect is_flagged("전세 1억 {man + 10} {word}")
  }
}

test "round digits after 억 are flagged before a word that makes them a year or a count" (
  fifties: Fifties,
) {
  for word in [
    "준공", "완공", "준공예정", "완공된", "세대", "세대단지", "여세대", "가구", "년", "년식",
    "년도", "년준공", "호", "호실", "번지일대", "미터거리",
  ] {
    text = "전세 1억 {fifties * 50} {word}"
    expect is_flagged(text) and listing_of(text).offers == [:deposit_only(none)]
  }
}

test "an everyday word after 1억 8000 leaves the deposit alone" with scenarios {
  with_tool(() => {
    input = """
      전세 1억 8000 역세권
      전세 4억 5,000 역 5분 관10
      전세 2억 1500 세대
      전세 1억 2000 준공

      """
    output = """
      전세 180,000,000원 역세권
        조건: 전세 보증금 180,000,000원
        관리비: 미상
        환산 월비용: 750,000원 + 관리비 미상 (전환율 연 5%)

      전세 450,000,000원 역 5분 관리비 100,000원
        조건: 전세 보증금 450,000,000원
        관리비: 100,000원
        환산 월비용: 1,975,000원 (전환율 연 5%)

      전세 2억 1500[확인] 세대
        조건: 전세 보증금 미상
        관리비: 미상
        환산 월비용: 미상
        확인: 2억 1500 (금액이나 단위가 분명하지 않음)

      전세 1억 2000[확인] 준공
        조건: 전세 보증금 미상
        관리비: 미상
        환산 월비용: 미상
        확인: 1억 2000 (금액이나 단위가 분명하지 않음)


      """
    expect run_command("--rate 5", input: input) == CommandResult { stdout: output }
  })
}
