import server/scenarios
import ./helpers { built_in }
import ./main { expect_wrong_option, with_tool }

test "a limit on the cost is written like a rent" {
  expect read_amount(
    each("70", "700000", "700,000원", "70만", "70 만원", "칠십", " ７０ "),
    :rent,
    built_in,
  ) == 700_000
  expect read_amount(each("65만5천", "65만 5천", "65.5"), :rent, built_in) == 655_000
}

test "a limit on the deposit is written like a 보증금" {
  expect read_amount(each("3000", "3천", "3,000", "30000000"), :deposit, built_in) == 30_000_000
  expect read_amount(each("1억5천", "1억 5000", "1.5억"), :deposit, built_in) == 150_000_000
  expect read_amount("0", :deposit, built_in) == 0

  // It's too small for a 전세.
  expect read_amount("100", :deposit, built_in) == 1_000_000
}

test "an amount that a listing would flag or leave unread is no limit" {
  for role in [Role.rent, :deposit] {
    for text in [
      "", " ", "abc", "60~70", "-70", "0.5", "2024", "1억25", "1천5", "00", "65+5", "70층",
    ] {
      expect read_amount(text, role, built_in) is none
    }
  }

  expect read_amount("50000", :rent, built_in) is none
  expect read_amount(each("200000", "1203", "2억5천원"), :deposit, built_in) is none
}

test "an amount with anything beside it is no limit" {
  text = each(
    "월세 70",
    "보3000",
    "약 70",
    "70 이하",
    "70만 정도",
    "70 할인",
    "70 80",
    "70,",
    "₩700000",
    "1000/65",
    "1000/65 2억",
    "3000 전세",
    "70 7평",
  )
  expect read_amount(text, each(Role.rent, :deposit), built_in) is none
}

test "a word for zero is no limit, since it would leave out every listing" {
  expect read_amount(each("x", "없음", "무", "무료"), each(Role.rent, :deposit), built_in) is none
}

test "a limit is read with the office's glossary, whatever that makes of a label" {
  var office = Glossary()
  office.add("한장 = 1억\n보증금 = 예치금")
  expect read_amount(each("한장", "1억"), :deposit, office) == 100_000_000
}

test "a limit on the area is written like an area" {
  expect read_area(each("7평", "7 평", "칠평", "7py", "7평형"), built_in)?.describe()
    == "7평 (23.14㎡)"
  expect read_area(each("23.5㎡", "23.5m2", "23.5 제곱미터"), built_in)?.describe() == "23.5㎡"
}

test "a limit on the area has to be one clear area, with its unit and nothing else" {
  for text in [
    "", "7", "평", "0평", "-7평", ".5평", "7~8평", "7,8평", "25/18평", "30평대", "전용 7평",
    "약 7평", "7평 이상", "7평 8평", "1000만/65 7평",
  ] {
    expect read_area(text, built_in) is none
  }
}

test "a limit that isn't clear is a wrong option" with scenarios {
  with_tool(() => {
    for name in ["--max-cost", "--max-deposit", "--min-area"] {
      for value in ["60~70", "''", "-70", "'70 이하'"] {
        expect_wrong_option("--rank {name} {value}", name)
      }
    }

    // Each of these would do for the other option.
    expect_wrong_option("--rank --max-cost 50000 --max-deposit 50000", "--max-cost")
    expect_wrong_option("--rank --max-cost 700000 --max-deposit 700000", "--max-deposit")
  })
}

test "a limit without --rank is a wrong option" with scenarios {
  with_tool(() => {
    expect_wrong_option("--max-cost 70", "--max-cost")
    expect_wrong_option("--max-deposit 0", "--max-deposit")
    expect_wrong_option("--min-area 7평", "--min-area")
  })
}
