import server/scenarios { CommandResult, run_command }
import ./helpers { listing_of }
import ./main { with_tool }

fn utilities_in(text: Str) -> Utilities { listing_of(text).utilities }

test "utilities are listed as included, however the list is written" {
  text = each(
    "관리비 5(수도, 인터넷 포함)",
    "관리비 5(수도,인터넷)",
    "수도세와 와이파이 포함입니다",
    "관리비 5 포함: 수도/인터넷",
    "관리비 포함 항목: 수도 및 인터넷",
  )
  expect utilities_in(text) == Utilities { included: [:water, :internet] }
}

test "utilities that are included are kept apart from those that aren't" {
  text = each(
    "수도 포함, 전기 가스 별도",
    "수도포함 전기,가스 미포함",
    "포함: 수도 별도: 전기, 가스",
    "포함: 수도 / 전기, 가스 별도",
  )
  expect utilities_in(text) == Utilities { included: [:water], separate: [:electricity, :gas] }
}

test "a utility that's only mentioned isn't listed" {
  text = each("주차 가능, TV 있음", "수도 포함 안 됨", "수도 포함?", "포함: 수도, 전기 별도")
  expect utilities_in(text) == Utilities {}
}

test "a utility's own charge isn't a rent" {
  read = listing_of("주차 월 3, TV 55, 수도 1만")
  expect phrases.rewrite(read.phrases) == "주차 월 30,000원, TV 55, 수도 10,000원"
  expect read.phrases.all(phrase => phrase.rent() is none)
}

test "a utility that only stands beside a list isn't in it" {
  text = each("수도 포함 주차 불가", "주차비 3만원, 수도 포함", "수도 포함 전기세 본인 부담")
  expect utilities_in(text) == Utilities { included: [:water] }
  expect listing_of("1000/65 관포 주차 가능").fee == :in_rent(none)
}

test "a bracket after the fee's 별도 is only listed by a word of its own" {
  fee = each(
    "관리비 5 별도",
    "관5별도",
    "관리비: 오만원은 별도 ",
    "관리비 월 5 따로",
    "관리비 5~7 별도",
    "관리비 별도",
    "관별",
    "1000/65/5 별도",
  )
  for list in ["(수도)", "(수도, 인터넷 등)", "(수도/TV/정수기)", "[수도]", "(수도, 인터넷"] {
    expect utilities_in(fee + list) == Utilities {}
  }

  expect utilities_in("{fee}(수도) 전기 별도") == Utilities { separate: [:electricity] }
  expect utilities_in("{fee}(수도 포함)") == Utilities { included: [:water] }
  for list in ["(수도 별도)", "(수도 별도부과)", "(수도(온수) 별도)", "(수도 포함 안 됨)"] {
    expect utilities_in(fee + list) == Utilities { separate: [:water] }
  }
}

test "a 별도 heads its list unless it's the fee's and a bracket follows" {
  text = each(
    "1000/65 별도(전기)",
    "관리비 5, 별도(전기)",
    "관리비 5 별도: 전기",
    "관리비 5 포함(수도) 별도(전기)",
    "관리비 없음 별도(전기)",
  )
  expect utilities_in(text).separate == [:electricity]
}

test "what's included is the same, whatever is said of another utility beside it" {
  said =
    each("관리비 포함", "관리비 별도", "수도 포함", "관리비 5(수도 포함)", "관리비 5 포함: 수도")
  alone = listing_of("1000/65 {said}")
  for utility in ["주차", "TV", "인터넷"] {
    for remark in [
      " 가능", " 불가", "는 불가능", " 있음", " 없음", " X", " 안 됨", " 협의", " 1대",
    ] {
      for text in [
        "{said} {utility}{remark}",
        "{said}, {utility}{remark}",
        "{utility}{remark} {said}",
        "{utility} 3만원, {said}",
      ] {
        found = listing_of("1000/65 {text}")
        expect found.fee == alone.fee and found.utilities == alone.utilities
      }
    }
  }
}

test "what a fee that's 별도 covers is never listed as extra" {
  covered = each("수도 관리비 포함", "수도는 관리비에 포함", "수도, 인터넷 관포")
  for fee in ["관리비 별도", "관리비 5 별도", "관별"] {
    for rest in [
      " ({covered})",
      " {covered}",
      ": {covered}",
      "(수도 정수기 포함)",
      "(수도 기본포함)",
    ] {
      expect (rest, listing_of("1000/65 {fee}{rest}").utilities.separate) == (rest, [])
    }
  }
}

test "a bracket after the fee's 별도 doesn't list what's extra" with scenarios {
  with_tool(() => {
    input = """
      1000/65 관리비 5 별도(수도, 인터넷)
      1000/65 관리비 5 별도(수도, 인터넷 포함)

      """
    output = """
      보증금 10,000,000원 월세 650,000원 관리비 50,000원 별도(수도, 인터넷)
        조건: 보증금 10,000,000원, 월세 650,000원
        관리비: 50,000원
        환산 월비용: 741,667원 (전환율 연 5%)

      보증금 10,000,000원 월세 650,000원 관리비 50,000원 별도(수도, 인터넷 포함)
        조건: 보증금 10,000,000원, 월세 650,000원
        관리비: 50,000원
        포함 항목: 수도, 인터넷
        환산 월비용: 741,667원 (전환율 연 5%)


      """
    expect run_command("--rate 5", input: input) == CommandResult { stdout: output }
  })
}
