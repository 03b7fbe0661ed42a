import ./helpers { expect_flagged, rewritten, roles }

test "an amount takes its unit from its label" {
  expect rewritten("보증금1000월세65관리비5")
    == "보증금 10,000,000원 월세 650,000원 관리비 50,000원"
  expect rewritten("보증금은 삼천이고 월세는 오십오입니다")
    == "보증금은 30,000,000원이고 월세는 550,000원입니다"
  expect rewritten("전세: 2억 5천") == "전세: 250,000,000원"
  expect rewritten("전세 투룸 9000") == "전세 투룸 90,000,000원"
  expect rewritten("융자 5000, 주차비 3") == "융자 50,000,000원, 주차비 30,000원"
}

test "a label may come after its amount" {
  expect roles(each("1000/월65", "천에 월세 육십오")) == [Role.deposit, Role.rent]
  expect roles(each("2억5천 전세", "9000 전세 3층")) == [Role.lease]
  expect rewritten("1200 전세 2억") == "1200 전세 200,000,000원"
}

test "a monthly sum isn't always the rent" {
  expect roles("망원동 월 65") == [Role.rent]
  expect roles("관리비 월 5만") == [Role.fee]
  expect roles(each("주차비 월 3", "정수기 사용료 월 2만원", "1000/65 월세 5만 할인"))
    == [Role.other_charge]
}

test "an amount that isn't clear is flagged" {
  expect rewritten("전세 2.5") == "전세 2.5[확인]"
  expect rewritten("전세 2억 5") == "전세 2억[확인] 5"
  expect rewritten("보증금 10,00") == "보증금 10[확인],00"
  expect rewritten("월세 650.000") == "월세 650.000[확인]"
  expect rewritten("월세 500달러") == "월세 500[확인]달러"
  expect rewritten("월세 60~65") == "월세 60~65[확인]"
  expect rewritten("1000/60~65") == "1000/60~65[확인]"
}

test "numbers that aren't money come through as they were" {
  text = each(
    "천호동 123-4 301호 도보 5분",
    "전세 010-1234-5678",
    "월세 2년 계약, 전세 3월 15일 입주",
    "월세 2~3층 이천 백화점 만 19세",
    "2027.3.15 오후 3:30 조회 1만",
    "https://a.example/1000/65",
  )
  expect rewritten(text) == text
}

test "a pair of prices is a deposit and a rent, however it's written" {
  text = each(
    "1000/65",
    "1,000 / 65",
    "천/육십오",
    "1천/65만원",
    "1000에 65",
    "천에육십오",
    "월세 1000/65",
    "보증금/월세: 1000/65",
    "10,000,000/650,000",
  )
  expect rewritten(text) == "보증금 10,000,000원 월세 650,000원"
  expect rewritten("반전세 1억 5천/32.5") == "반전세 보증금 150,000,000원 월세 325,000원"
  expect rewritten("보증금 30/30") == "보증금 300,000원 월세 300,000원"
}

test "a third price is the maintenance fee" {
  expect rewritten(each("1000/65/5", "1000/65+5"))
    == "보증금 10,000,000원 월세 650,000원 관리비 50,000원"
}

test "a pair with a cue for floors is a floor and its building's height" {
  expect rewritten(each("3/5층", "3 / 5 층")) == "3층(총 5층)"
  expect rewritten("월세 3/5층") == "월세 3층(총 5층)"
  expect rewritten("층수: 3/5 입주") == "층수: 3층(총 5층) 입주"
  expect rewritten("B1/4층") == "B1층(총 4층)"
}

test "a pair with a cue for a date is a month and a day" {
  expect rewritten(each("3/15 입주", "3/15입주", "3/15일 입주")) == "3월 15일 입주"
  expect rewritten("입주일: 3/15") == "입주일: 3월 15일"
  expect rewritten("3/15부터") == "3월 15일부터"
  expect rewritten("3/15 입주 3/5층") == "3월 15일 입주 3층(총 5층)"
  expect rewritten("3/15 퇴실 3/20 입주") == "3월 15일 퇴실 3월 20일 입주"
  expect rewritten("퇴실 3/15 입주 3/20") == "퇴실 3월 15일 입주 3월 20일"
  expect rewritten("2027/3/15") == "2027년 3월 15일"
  expect rewritten("만기 27/3/15") == "만기 27년 3월 15일"
}

test "slashes may also separate fields" {
  expect rewritten("원룸/1000/65/3층") == "원룸/보증금 10,000,000원 월세 650,000원/3층"
  expect rewritten("1000/65 / 3/5층") == "보증금 10,000,000원 월세 650,000원 / 3층(총 5층)"
  expect rewritten("1000/65/3/5층") == "보증금 10,000,000원 월세 650,000원/3/5[확인]층"
  expect rewritten("1000/65/5/7평") == "보증금 10,000,000원 월세 650,000원/5/7[확인]평"
  expect rewritten("1000/3/5층") == "1000/3/5[확인]층"
  expect rewritten("전세 2억/3/5층") == "전세 200,000,000원/3/5[확인]층"
  expect rewritten("관리비 5/7평") == "관리비 50,000원/7평"
  expect rewritten("월세 65/3층") == "월세 650,000원/3층"
  expect rewritten("관리비 5/7층") == "관리비 50,000원/7층"
}

test "a pair that could be floors or prices stays as written, with a flag" {
  (before, pair, after) = each(
    ("고시원 ", "30/30", ""),
    ("", "10 / 15", " 남향"),
    ("월세 ", "3/5", ""),
    ("2층 ", "3/5", ""),
    ("", "7/5", "층"),
    ("월세 ", "7/5", "층"),
    ("", "1000/65", "층"),
    ("즉시 입주 ", "3/5", ""),
    ("4월 입주 ", "3/5", ""),
    ("", "3/5", " 입주 협의"),
    ("", "3/5", " 입주 4월"),
    ("보증금 ", "10/15", " 입주"),
    ("", "2000/10/5", ""),
    ("", "1000/65/3/5", ""),
    ("", "1000/100,500/110", ""),
    ("융자 ", "1000/65", ""),
  )
  expect_flagged(before, pair, after)
  expect rewritten("3/15 입주 3/5") == "3/15[확인] 입주 3/5[확인]"
}

test "an amount that's qualified isn't taken as the whole price" {
  (before, amount, after) = each(
    ("전세 ", "2억", " 초반"),
    ("관리비 ", "10만", " 이하"),
    ("관리비 ", "1", "/n"),
    ("관리비 ", "1만원", "/평"),
    ("월세 -", "65", ""),
    ("월세 ", "3", "가구"),
    ("전세 ", "2억5", "천급매"),
    ("", "1000/65", "달러"),
  )
  expect_flagged(before, amount, after)
}

test "a plain price may have a word attached" {
  expect rewritten("1000/65남향") == "보증금 10,000,000원 월세 650,000원 남향"
  expect rewritten("전세2억급매") == "전세 200,000,000원 급매"
  expect rewritten("월세 65 원투룸") == "월세 650,000원 원투룸"
  expect rewritten("월세 65만원쯤") == "월세 650,000원쯤"
}

test "a heading's unit and a first month's terms aren't prices" {
  expect rewritten("보증금(만원) 1000") == "보증금(만원) 10,000,000원"
  expect roles("(단위: 만원) 첫달 관리비 없음") == []
}

test "an amount doesn't take in a count, a year or a room that follows it" {
  (before, amount, after) = each(
    ("전세 ", "2억 1500", " 세대"),
    ("전세 ", "2억 1500", "가구"),
    ("전세 ", "2억 1천", " 세대"),
    ("전세 ", "2억 1천", " 여 세대"),
    ("전세 ", "2억 구천", "이 세대"),
    ("전세 ", "2억 500", " 미터"),
    ("전세 ", "1억 2020", " 준공"),
    ("전세 ", "1억 2000", " 준공"),
    ("전세 ", "1억 2020", " 신축"),
    ("전세 ", "1억 1010", ""),
    ("", "1억 2020", " 전세"),
    ("", "1억 2020/50", ""),
    ("", "1000/65만 1천", " 세대"),
    ("관리비 ", "5만 3천", " 세대"),
    ("보증금 ", "3천 5백", " 가구"),
  )
  expect_flagged(before, amount, after)
}

test "an amount still goes on after a space where no word says otherwise" {
  after = each("", ", 준공 2020", " 남향", " 3층", " 주차 가능", " 즉시 입주")
  expect rewritten("전세 2억 5000{after}") == "전세 250,000,000원{after}"
  expect rewritten("전세 2억 1500 대단지") == "전세 215,000,000원 대단지"
  word = each("망원동", "명동", "주인 거주")
  expect rewritten("전세 2억 5천 {word}") == "전세 250,000,000원 {word}"
  expect rewritten(each("전세 1억 2020만 준공", "전세 1억 2020 만원 준공"))
    == "전세 120,200,000원 준공"
}

test "a part of a number isn't taken for the whole amount" {
  (before, amount) = each(("1,", "2억"), ("3,", "4천만원"), ("전세 .", "5억"), ("1천 ", "500/50"))
  expect_flagged(before, amount, "")
  expect rewritten("반전세 1억 300/50") == "반전세 100,000,000원 300/50[확인]"
  text = each("전세 이삼억", "보증금 이삼천")
  expect rewritten(text) == text
}

test "what only touches an amount doesn't put it in doubt" {
  expect rewritten("보증금이삼천") == "보증금이 30,000,000원"
  expect rewritten("3층,2억 전세") == "3층,200,000,000원 전세"
  expect rewritten("남향.2억 전세") == "남향.200,000,000원 전세"
  expect rewritten("관리비 5만 1000/65") == "관리비 50,000원 보증금 10,000,000원 월세 650,000원"
  expect rewritten("월세 65 주인 거주") == "월세 650,000원 주인 거주"
}

test "a count isn't an amount, even with a space before its counter" {
  (before, count, after) =
    each(("월세 ", "2", " 년 계약"), ("관리비 ", "3", " 개월 무료"), ("", "1000/65/2", " 룸"))
  expect_flagged(before, count, after)
}

test "the 만 of an age isn't a unit" {
  expect rewritten("관리비 5000 만 19세 이상") == "관리비 5,000원 만 19세 이상"
}

test "a known word that's attached to an amount keeps its first syllable" {
  expect rewritten("500/40원룸임대") == "보증금 5,000,000원 월세 400,000원 원룸임대"
  expect rewritten("전세 2억 5천대출가능") == "전세 250,000,000원 대출가능"
  expect rewritten("관리비5만주차불가") == "관리비 50,000원 주차불가"
  expect rewritten("30/30층간소음") == "30/30[확인] 층간소음"
}

test "an amount is flagged if it may end inside a word" {
  (before, amount, after) = each(
    ("전세 ", "2억", " 5천남향"),
    ("전세 ", "2억", " 오천급매"),
    ("전세 ", "2억", " 5000동향"),
    ("전세 ", "2억구", "로"),
    ("", "500/40원", "효로"),
  )
  expect_flagged(before, amount, after)
}

test "neither half of a number with a space in it is taken for the whole" {
  (before, amount, after) = each(
    ("3천 ", "500", " 전세"),
    ("2천 ", "500만원", ""),
    ("", "1000/백", " 이십"),
    ("", "1000/5", ",60"),
    ("월세 ", "오십", " 오"),
    ("십 ", "팔", "평"),
    ("7,", "8", "평"),
    (".", "5", "평"),
  )
  expect_flagged(before, amount, after)
}

test "a bound or a foreign sum is flagged, in a pair too" {
  (before, amount, after) = each(
    ("전세 ", "2억원", "대"),
    ("전세 ", "2억", "여원"),
    ("월세 ", "50", "~"),
    ("월세 ", "50만원", "부터"),
    ("", "1000/65", " 이하"),
    ("월세 ", "500", "$"),
    ("월세 ", "500", " 달러"),
  )
  expect_flagged(before, amount, after)
}

test "a pair isn't a deposit and a rent where its words or its sizes say otherwise" {
  (before, amount, after) = each(
    ("세대수 ", "1200/15", ""),
    ("주차 ", "1200/1000", ""),
    ("", "3억/2억", ""),
    ("월세/보증금 ", "40/500", ""),
    ("보증금 ", "10/15", " 입금"),
  )
  expect_flagged(before, amount, after)
}

test "before a deposit, 월세 150/10 may be a rent and a fee" {
  expect rewritten("월세 150/10 보증금 5000") == "월세 150/10[확인] 보증금 50,000,000원"
}

test "the year that a home was built isn't its price" {
  (before, amount, after) = each(("전세 ", "2024", " 신축"), ("월세 신축 ", "2024", ""))
  expect_flagged(before, amount, after)
}

test "a number that could be a fee or a floor is flagged after 원 too" {
  expect rewritten("1000만원/65만원/5/7층") == "보증금 10,000,000원 월세 650,000원/5/7[확인]층"
}
