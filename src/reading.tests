import ./helpers { expect_flagged, rewritten }

test "an amount that isn't clear is flagged" {
  expect rewritten("전세 2.5") == "전세 2.5[확인]"
  expect rewritten("전세 2억 5") == "전세 2억[확인] 5"
  expect rewritten("보증금 10,00") == "보증금 10[확인],00"
  expect rewritten("월세 650.000") == "월세 650.000[확인]"
  expect rewritten("월세 500달러") == "월세 500[확인]달러"
  expect rewritten("월세 60~65") == "월세 60~65[확인]"
  expect rewritten("1000/60~65") == "1000/60~65[확인]"
}

test "numbers that aren't money come through as they were" {
  text = each(
    "천호동 123-4 301호 도보 5분",
    "전세 010-1234-5678",
    "월세 2년 계약, 전세 3월 15일 입주",
    "월세 2~3층 이천 백화점 만 19세",
    "2027.3.15 오후 3:30 조회 1만",
    "https://a.example/1000/65",
  )
  expect rewritten(text) == text
}

test "a pair of prices is a deposit and a rent, however it's written" {
  text = each(
    "1000/65",
    "1,000 / 65",
    "천/육십오",
    "1천/65만원",
    "1000에 65",
    "천에육십오",
    "월세 1000/65",
    "보증금/월세: 1000/65",
    "10,000,000/650,000",
  )
  expect rewritten(text) == "보증금 10,000,000원 월세 650,000원"
  expect rewritten("반전세 1억 5천/32.5") == "반전세 보증금 150,000,000원 월세 325,000원"
  expect rewritten("보증금 30/30") == "보증금 300,000원 월세 300,000원"
}

test "a third price is the maintenance fee" {
  expect rewritten(each("1000/65/5", "1000/65+5"))
    == "보증금 10,000,000원 월세 650,000원 관리비 50,000원"
}

test "a pair with a cue for floors is a floor and its building's height" {
  expect rewritten(each("3/5층", "3 / 5 층")) == "3층(총 5층)"
  expect rewritten("월세 3/5층") == "월세 3층(총 5층)"
  expect rewritten("층수: 3/5 입주") == "층수: 3층(총 5층) 입주"
  expect rewritten("B1/4층") == "B1층(총 4층)"
}

test "a pair with a cue for a date is a month and a day" {
  expect rewritten(each("3/15 입주", "3/15입주", "3/15일 입주")) == "3월 15일 입주"
  expect rewritten("입주일: 3/15") == "입주일: 3월 15일"
  expect rewritten("3/15부터") == "3월 15일부터"
  expect rewritten("3/15 입주 3/5층") == "3월 15일 입주 3층(총 5층)"
  expect rewritten("3/15 퇴실 3/20 입주") == "3월 15일 퇴실 3월 20일 입주"
  expect rewritten("퇴실 3/15 입주 3/20") == "퇴실 3월 15일 입주 3월 20일"
  expect rewritten("2027/3/15") == "2027년 3월 15일"
  expect rewritten("만기 27/3/15") == "만기 27년 3월 15일"
}

test "slashes may also separate fields" {
  expect rewritten("원룸/1000/65/3층") == "원룸/보증금 10,000,000원 월세 650,000원/3층"
  expect rewritten("1000/65 / 3/5층") == "보증금 10,000,000원 월세 650,000원 / 3층(총 5층)"
  expect rewritten("1000/65/3/5층") == "보증금 10,000,000원 월세 650,000원/3/5[확인]층"
  expect rewritten("1000/65/5/7평") == "보증금 10,000,000원 월세 650,000원/5/7[확인]평"
  expect rewritten("1000/3/5층") == "1000/3/5[확인]층"
  expect rewritten("전세 2억/3/5층") == "전세 200,000,000원/3/5[확인]층"
  expect rewritten("관리비 5/7평") == "관리비 50,000원/7평"
  expect rewritten("월세 65/3층") == "월세 650,000원/3층"
  expect rewritten("관리비 5/7층") == "관리비 50,000원/7층"
}

test "a pair that could be floors or prices stays as written, with a flag" {
  (before, pair, after) = each(
    ("고시원 ", "30/30", ""),
    ("", "10 / 15", " 남향"),
    ("월세 ", "3/5", ""),
    ("2층 ", "3/5", ""),
    ("", "7/5", "층"),
    ("월세 ", "7/5", "층"),
    ("", "1000/65", "층"),
    ("즉시 입주 ", "3/5", ""),
    ("4월 입주 ", "3/5", ""),
    ("", "3/5", " 입주 협의"),
    ("", "3/5", " 입주 4월"),
    ("보증금 ", "10/15", " 입주"),
    ("", "2000/10/5", ""),
    ("", "1000/65/3/5", ""),
    ("", "1000/100,500/110", ""),
    ("융자 ", "1000/65", ""),
  )
  expect_flagged(before, pair, after)
  expect rewritten("3/15 입주 3/5") == "3/15[확인] 입주 3/5[확인]"
}

test "an amount that's qualified isn't taken as the whole price" {
  (before, amount, after) = each(
    ("전세 ", "2억", " 초반"),
    ("관리비 ", "10만", " 이하"),
    ("관리비 ", "1", "/n"),
    ("관리비 ", "1만원", "/평"),
    ("월세 -", "65", ""),
    ("월세 ", "3", "가구"),
    ("전세 ", "2억5", "천급매"),
    ("", "1000/65", "달러"),
  )
  expect_flagged(before, amount, after)
}

test "a count isn't an amount, even with a space before its counter" {
  (before, count, after) =
    each(("월세 ", "2", " 년 계약"), ("관리비 ", "3", " 개월 무료"), ("", "1000/65/2", " 룸"))
  expect_flagged(before, count, after)
}

test "a bound or a foreign sum is flagged, in a pair too" {
  (before, amount, after) = each(
    ("전세 ", "2억원", "대"),
    ("전세 ", "2억", "여원"),
    ("월세 ", "50", "~"),
    ("월세 ", "50만원", "부터"),
    ("", "1000/65", " 이하"),
    ("월세 ", "500", "$"),
    ("월세 ", "500", " 달러"),
  )
  expect_flagged(before, amount, after)
}

test "a pair isn't a deposit and a rent where its words or its sizes say otherwise" {
  (before, amount, after) = each(
    ("세대수 ", "1200/15", ""),
    ("주차 ", "1200/1000", ""),
    ("", "3억/2억", ""),
    ("월세/보증금 ", "40/500", ""),
    ("보증금 ", "10/15", " 입금"),
  )
  expect_flagged(before, amount, after)
}

test "before a deposit, 월세 150/10 may be a rent and a fee" {
  expect rewritten("월세 150/10 보증금 5000") == "월세 150/10[확인] 보증금 50,000,000원"
}

test "the year that a home was built isn't its price" {
  (before, amount, after) = each(("전세 ", "2024", " 신축"), ("월세 신축 ", "2024", ""))
  expect_flagged(before, amount, after)
}

test "a number that could be a fee or a floor is flagged after 원 too" {
  expect rewritten("1000만원/65만원/5/7층") == "보증금 10,000,000원 월세 650,000원/5/7[확인]층"
}
