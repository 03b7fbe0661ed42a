import server/scenarios { CommandResult, run_command }
import ./helpers { expect_flagged, listing_of, rewritten }
import ./main { with_tool }
import ./spelling { spell_section, with_spaces }
import ./terms { is_read_in_full, samples }

fn areas_in(text: Str) -> Text {
  listing_of(text).areas().map(area => area.describe()).join(", ")
}

test "pyeong gain square meters" {
  expect areas_in(each("7평", "7 평", "칠평", "7py", "약 7평형", "여성 전용 7평"))
    == "7평 (23.14㎡)"
  expect areas_in("전용 십팔평") == "전용 18평 (59.50㎡)"
  expect areas_in("7.5평") == "7.5평 (24.79㎡)"
  expect areas_in("대지 1210평") == "대지 1,210평 (4,000.00㎡)"
}

test "square meters are kept as given" {
  expect areas_in(each("59.98㎡", "59.98m2", "59.98 제곱미터")) == "59.98㎡"
  expect areas_in("25평(59㎡)") == "25평 (82.64㎡), 59㎡"
}

test "a pair of areas isn't a pair of prices" {
  expect areas_in("25/18평") == "25평 (82.64㎡), 18평 (59.50㎡)"
  expect areas_in("공급/전용 112/84㎡") == "공급 112㎡, 전용 84㎡"
  expect areas_in("전용/공급 84/112㎡") == "전용 84㎡, 공급 112㎡"
  expect rewritten("전세 5억 112/84m2") == "전세 500,000,000원 112㎡/84㎡"
  expect rewritten("1000/65/7평") == "보증금 10,000,000원 월세 650,000원/7평"
  expect rewritten("전세 9000/18평") == "전세 90,000,000원/18평"
}

test "an area that isn't clear is flagged" {
  (before, number, after) = each(
    ("전용 ", "59", ""),
    ("공급/전용 ", "100/80", ""),
    ("", "10~12", "평"),
    ("", "0", "평"),
    ("월세 ", "40/18", "평"),
  )
  expect_flagged(before, number, after)
  expect areas_in(before + number + after) == ""
}

test "words that only look like areas" { expect areas_in(each("30평대", "삼평동", "사평역")) == "" }

test "an area in number words with spaces is never read in part" {
  for size in 10..200 {
    text = "{with_spaces(spell_section(size, :words), 0xf)}평"
    expect listing_of(text).areas().all(area => area.in_own_unit() == "{size}평")
  }
}

test "an area isn't the rest of the price before it" {
  (price, terms) = each(samples)
  text = "{price}{each(" ", ",")}7평"
  expect is_read_in_full(text, terms) and listing_of(text).report(5).contains("면적: 7평")
}

test "an area is reported with its label, and flagged if it has no unit" with scenarios {
  with_tool(() => {
    input = """
      전세 3억 공급/전용 112/84㎡
      500/40 전용 칠평
      500/40 전용 59

      """
    output = """
      전세 300,000,000원 공급/전용 112㎡/84㎡
        조건: 전세 보증금 300,000,000원
        관리비: 미상
        면적: 공급 112㎡, 전용 84㎡
        환산 월비용: 1,500,000원 + 관리비 미상 (전환율 연 6%)

      보증금 5,000,000원 월세 400,000원 전용 7평
        조건: 보증금 5,000,000원, 월세 400,000원
        관리비: 미상
        면적: 전용 7평 (23.14㎡)
        환산 월비용: 425,000원 + 관리비 미상 (전환율 연 6%)

      보증금 5,000,000원 월세 400,000원 전용 59[확인]
        조건: 보증금 5,000,000원, 월세 400,000원
        관리비: 미상
        환산 월비용: 425,000원 + 관리비 미상 (전환율 연 6%)
        확인: 59 (면적이나 단위가 분명하지 않음)


      """
    expect run_command("--rate 6", input: input) == CommandResult { stdout: output }
  })
}
