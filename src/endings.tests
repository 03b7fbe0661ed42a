import server/scenarios { CommandResult, run_command }
import ./helpers { listing_of }
import ./main { with_tool }
import ./spelling { Style, spell, spell_section, with_spaces }
import ./terms { EokDigit, Terms, expect_nothing_false, is_read_in_full, samples }

test "a particle isn't the rest of an amount" {
  for particle in ["이", "이고", "에", "으로", "입니다"] {
    expect is_read_in_full("전세 2억{particle} 맞아요", Terms { deposit: 20_000 })
  }
}

// The endings that could be read as more of this number.
fn endings_after(number: Str) -> List<Text> {
  usual: List<Text> = ["일 때", "일 경우", "일시", "이 필요하고", "이고", "일"]
  if number.ends_with("억") { usual + ["만 가능", "만일 때", "만이 가능", "만"] } else { usual }
}

type HundredsAfterEok = Int where 0 <= it <= 99

test "no ending is added to an amount, and one with digits is read and keeps its ending" (
  eok: EokDigit,
  hundreds: HundredsAfterEok,
  style: Style,
  bits: u8,
) {
  head = if eok == 0 { "" } else { "{eok}억" }
  for man in [0, 500, hundreds * 100] {
    deposit = eok * 10_000 + man
    if deposit < 500 { continue }
    section = spell_section(man, style)
    for written in [head + section, spell(deposit * 10_000, style)] {
      held = with_spaces(written, if man < 500 { 0 } else { bits % 2 })
      if held.is_ascii() or held.ends_with("0") { continue }
      for ending in endings_after(held) {
        for before in ["전세", "월세 40 보증금"] {
          text = "{before} {held}{ending}"
          expect_nothing_false(text, Terms {
            deposit,
            rent: if before == "전세" { none } else { 40 },
          })

          if not held.chars.any(c => c.is_digit()) { continue }
          expect (text, listing_of(text).report(5).lines()[0])
            == (
              text,
              "{before.replace("40", "400,000원")} {(deposit * 10_000).with_commas()}원{ending}",
            )
        }
      }
    }
  }
}

test "no ending is added to a rent or a fee" {
  (price, terms) = each(samples.filter(((text, _)) => text.ends_with("만원")))
  for ending in endings_after("만") {
    expect is_read_in_full(price.trim_suffix("원") + ending, terms)
  }
}

test "an amount is flagged where its last syllable could be an ending or a digit" {
  amount = each(
    "오백이",
    "오백일",
    "삼천일",
    "일억일",
    "오백만일",
    "이억만",
    "1만일원",
    "2억만원",
    "2억 만",
  )
  for (label, rest) in [("보증금", ""), ("", "/40")] {
    found = listing_of("{label} {amount}{rest} 필요")
    expect found.offers == [:monthly(none, none)]
    expect found.report(5).contains("{amount}{rest}[확인] 필요")
  }
}

test "a syllable that can't be an ending is still part of the number" {
  (amount, won) = each(
    ("육십이", 620_000),
    ("6십일", 610_000),
    ("1억일천", 110_000_000),
    ("1억일만", 100_010_000),
    ("오백이만", 5_020_000),
    ("5백이십", 5_200_000),
    ("1억5천만", 150_000_000),
    ("삼천이", 30_000_000),
  )
  expect listing_of("보증금 {amount} 필요").offers == [:monthly(won, none)]
  expect listing_of("백일평 백이 평 1백이평").areas().map(area => area.in_own_unit())
    == ["101평", "102평", "102평"]
}

test "a word's ending stays an ending, and isn't added to the amount" with scenarios {
  with_tool(() => {
    input = """
      보증금 1억일 때 월세 30 관5
      보증금 1000 월세 50만일 경우 관5
      보증금 5백이 필요하고 월세 40 관5
      보증금 1억일천 월세 육십이 관5

      """
    output = """
      보증금 100,000,000원일 때 월세 300,000원 관리비 50,000원
        조건: 보증금 100,000,000원, 월세 300,000원
        관리비: 50,000원
        환산 월비용: 850,000원 (전환율 연 6%)

      보증금 10,000,000원 월세 500,000원일 경우 관리비 50,000원
        조건: 보증금 10,000,000원, 월세 500,000원
        관리비: 50,000원
        환산 월비용: 600,000원 (전환율 연 6%)

      보증금 5,000,000원이 필요하고 월세 400,000원 관리비 50,000원
        조건: 보증금 5,000,000원, 월세 400,000원
        관리비: 50,000원
        환산 월비용: 475,000원 (전환율 연 6%)

      보증금 110,000,000원 월세 620,000원 관리비 50,000원
        조건: 보증금 110,000,000원, 월세 620,000원
        관리비: 50,000원
        환산 월비용: 1,220,000원 (전환율 연 6%)


      """
    expect run_command("--rate 6", input: input) == CommandResult { stdout: output }
  })
}

test "a deposit with an ending meets the limit that it equals" with scenarios {
  with_tool(() => {
    input = """
      전세 2억만 가능 관5

      """
    output = """
      1위 (1행): 1,050,000원
      전세 200,000,000원만 가능 관리비 50,000원
        조건: 전세 보증금 200,000,000원
        관리비: 50,000원
        환산 월비용: 1,050,000원 (전환율 연 6%)

      전체 1건: 적합 1, 확인 필요 0, 제외 0

      """
    expect run_command("--rate 6 --rank --max-deposit 2억", input: input)
      == CommandResult { stdout: output }
  })
}

test "an ending is flagged after number words, and kept after digits" with scenarios {
  with_tool(() => {
    input = """
      보증금 오백이 월세 40
      전세 이억만 가능
      보증금 1억일시 월세 30

      """
    output = """
      보증금 오백이[확인] 월세 400,000원
        조건: 보증금 미상, 월세 400,000원
        관리비: 미상
        환산 월비용: 미상
        확인: 오백이 (금액이나 단위가 분명하지 않음)

      전세 이억만[확인] 가능
        조건: 전세 보증금 미상
        관리비: 미상
        환산 월비용: 미상
        확인: 이억만 (금액이나 단위가 분명하지 않음)

      보증금 100,000,000원일시 월세 300,000원
        조건: 보증금 100,000,000원, 월세 300,000원
        관리비: 미상
        환산 월비용: 800,000원 + 관리비 미상 (전환율 연 6%)


      """
    expect run_command("--rate 6", input: input) == CommandResult { stdout: output }
  })
}
