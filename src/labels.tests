import ./helpers { lease_of_2_eok, listing_of, monthly, offers_in, rewritten, roles }
import ./terms { Terms, expect_nothing_false, is_read_in_full, samples }

test "an amount takes its unit from its label" {
  expect rewritten("보증금1000월세65관리비5")
    == "보증금 10,000,000원 월세 650,000원 관리비 50,000원"
  expect rewritten("보증금은 삼천이고 월세는 오십오입니다")
    == "보증금은 30,000,000원이고 월세는 550,000원입니다"
  expect rewritten("전세: 2억 5천") == "전세: 250,000,000원"
  expect rewritten("전세 투룸 9000") == "전세 투룸 90,000,000원"
  expect rewritten("융자 5000, 주차비 3") == "융자 50,000,000원, 주차비 30,000원"
}

test "a heading's unit and a first month's terms aren't prices" {
  expect rewritten("보증금(만원) 1000") == "보증금(만원) 10,000,000원"
  expect roles("(단위: 만원) 첫달 관리비 없음") == []
}

test "a label may come after its amount" {
  expect roles(each("1000/월65", "천에 월세 육십오")) == [Role.deposit, Role.rent]
  expect roles(each("2억5천 전세", "9000 전세 3층")) == [Role.lease]
  expect rewritten("1200 전세 2억") == "1200 전세 200,000,000원"
}

test "a label that has its amount after it doesn't take the number before it too" {
  expect offers_in(each("망원동 1200 전세 2억급매", "망원동 1200 전세 2억/3층")) == [lease_of_2_eok]
}

test "a number between two labels never goes to the wrong one" {
  (price, terms) = each(
    ("9000 전세", Terms { deposit: 9000 }),
    ("2억5천 전세", Terms { deposit: 25_000 }),
    ("전세 9000", Terms { deposit: 9000 }),
    ("전세 2억", Terms { deposit: 20_000 }),
    ("5000/월65", Terms { deposit: 5000, rent: 65 }),
    ("300에 월세 30", Terms { deposit: 300, rent: 30 }),
  )
  for before in ["망원동 1200", "관리비 별도", "관리비(수도 포함)", "남향"] {
    for after in ["", "급매", "/3층", " 3층", " 3/5층", " 3/15 입주"] {
      expect_nothing_false("{before} {price}{after}", terms)
    }
  }
}

test "a sum for each month is no deposit, and a deposit is no fee" {
  expect offers_in("65만원/월 3층") == [monthly(none, none)]
  expect listing_of("관리비 별도 {each("9000", "2억5천")} 전세").fee == :separate
}

test "a sum for each month is never a deposit" {
  for after in ["", " 3층", " 3/5층", " 3/15 입주", " 7평", " 301호"] {
    expect_nothing_false("보증금 1000, 65만원/월{after}", Terms { deposit: 1000, rent: 65 })
  }
}

test "a monthly sum isn't always the rent" {
  expect roles("망원동 월 65") == [Role.rent]
  expect roles("관리비 월 5만") == [Role.fee]
  expect roles(each("주차비 월 3", "정수기 사용료 월 2만원")) == [Role.other_charge]
}

test "another monthly charge isn't the rent" {
  charge = each("주차 1대 월 3만원", "관리비 별도 월 5만원", "관리비 평균 월 10만원")
  expect offers_in("보증금 1억 {charge}") == [monthly(10_000, none)]
}

test "a time or a day after 월 isn't the rent" {
  expect offers_in("1000/65 {each("월 10:00 방문", "3 월 15 입주")}") == [monthly(1000, 65)]
}

test "no other monthly charge becomes a rent, however it's described" {
  charge = each("관리비", "주차", "주차비", "인터넷", "수도세", "청소비", "수수료")
  for remark in [
    "", " 별도", "는 따로", " 평균", " 약", " 가능", " 1대", " 1대당", " 사용 시", " 별도 부과",
  ] {
    for sum in [" 월 3", " 월 3만원", "(월 3만원)", ": 매월 삼만원"] {
      text = "보증금 1억 {charge}{remark}{sum}"
      expect_nothing_false(text, Terms { deposit: 10_000, fee: 3 })
    }
  }
}

test "월 is still the rent once a charge is settled" {
  charge =
    each("관리비 5", "관리비 5 별도", "관리비 5(전기 별도)", "관5 수도 포함", "관5 주차 가능,")
  expect is_read_in_full("보증금 1000 {charge} 월 30", Terms { deposit: 1000, rent: 30, fee: 5 })
}

test "a sum that isn't the regular one never becomes a term" {
  (price, terms) = each(samples)
  for word in ["미납 ", "밀린 ", "체납", "선수", "추가 ", "연 ", "연간 ", "평당 ", "1인당 "] {
    for sum in ["관리비 없음", "관리비 30", "관리비: 3만원", "월세 없음", "월세 5", "보증금 300"] {
      expect_nothing_false("{price}, {word}{sum}", terms)
    }
  }
}
