// Tests what makes a listing a 전세, and which offers may stand beside one.
import server/scenarios { CommandResult, run_command }
import ./cost
import ./helpers { lease_of_2_eok, listing_of, monthly, offers_in }
import ./main { with_tool }
import ./offers { Offer }
import ./terms { Terms, is_read_in_full, samples }

test "a 전세 is listed with its deposit alone, however it's written" {
  text = each(
    "전세 2억",
    "2억 전세",
    "망원동전세2억",
    "전세 남향 보증금 2억",
    "전세 2억/0",
    "전세 2억 보증금 2억",
  )
  expect offers_in(text) == [lease_of_2_eok]
  expect offers_in("전세 있어요") == [Offer.deposit_only(none)]
}

test "a deposit-only lease never acquires a rent" {
  rest = each(
    "월 30",
    "월세 30만원",
    "남향 100/80",
    "남향 112/84",
    "(보증금 2억) 월 30",
    "10/15",
    "3/5층 3/15 입주",
    "관리비 월 10만",
    "이자 월 40",
    "렌탈 월 3만",
  )
  read = listing_of("전세 2억 {rest}")
  expect read.offers == [lease_of_2_eok]
  expect read.phrases.all(phrase => phrase.rent() is none)
}

test "a pair that's given for a deposit-only lease stays as written" {
  expect listing_of("전세 1억/10").report(5) == """
    전세 1억/10[확인]
      조건: 전세 보증금 미상
      관리비: 미상
      환산 월비용: 미상
      확인: 1억/10 (전세 매물이라 월세로 읽지 않음)
    """
}

test "a 전세 gets no rent, whatever words run into it" {
  before = each(
    "",
    "일반",
    "2억초반",
    "1억중반",
    "3억후반",
    "기준",
    "표준",
    "시세수준",
    "망원동",
    "원룸",
    "LH",
  )
  for after in ["", "계약", "대단지", "대학가", "매물", "급매", "남향"] {
    for rest in ["1억/10", "1억 월 10", "1200/15"] {
      expect not listing_of("{before}전세{after} {rest}").report(5).contains("월세 1")
    }
  }
}

test "전세 counts inside a longer word, unless that word is about something else" {
  text = each("전세매물 1억/10", "신림동전세나왔어요 1억/10", "전세방 월 10")
  expect offers_in(text) == [Offer.deposit_only(none)]
  word = each("전세대출됩니다", "반전세매물", "전세입자퇴실", "전세대남향")
  expect offers_in("{word}, 1000/80") == [monthly(1000, 80)]
}

test "an ordinary 전세 is no 반전세, and its contract isn't the whole world" {
  expect offers_in("{each("일반전세", "기준전세")} 2억 월 10") == [lease_of_2_eok]
  expect offers_in(each("일반전세 1억/10", "전세계약 1억/10")) == [Offer.deposit_only(none)]
}

test "a 반전세 keeps its rent" {
  text = "{each("", "망원동", "투룸", "일반")}{each("반전세", "준전세")}{each("", "계약", "매물")} 1억/50"
  expect is_read_in_full(text, Terms { deposit: 10_000, rent: 50 })
}

test "a 반전세 with a space keeps its rent, but the 반 that ends a word makes none" {
  for kind in ["반 전세", "망원동 반 전세", "(반 전세)", "준 전세"] {
    for price in ["5000/30", "보증금 5000 월세 30"] {
      expect is_read_in_full("{kind} {price}", Terms { deposit: 5000, rent: 30 })
    }
  }

  for word in ["일반", "반려동물 동반", "투룸반", "3반", "기준", "박서준"] {
    expect listing_of("{word} 전세 2억 월 10").offers == [:deposit_only(200_000_000)]
  }
}

test "a 전세 that's refused, insured or only possible changes no term, however it's spaced" {
  remark = each(
    "전세 불가",
    "전세 안 됩니다",
    "전세 보험 가능",
    "전세 보증 보험 가능",
    "전세 계약 가능",
    "전세 자금 대출 가능",
  )
  words = remark.split(' ').list()
  for bits in 0..8 {
    var spaced = Text(words[0])
    for index, word in words[1..] {
      spaced.add(if (bits >> index) % 2 == 1 { " {word}" } else { word })
    }

    for (price, terms) in samples {
      for text in ["{price} ({spaced})", "{price}, {spaced}", "{spaced}, {price}"] {
        expect (text, is_read_in_full(text, terms)) == (text, true)
      }
    }
  }
}

test "a 전세 that's only mentioned leaves a monthly listing its rent" with scenarios {
  with_tool(() => {
    input = """
      1000/65 관5 (전세 안됩니다)
      보증금 1000 월세 문의 관5 전세보험 가능
      반 전세 보증금 5000 월세 30 관5
      1000/65 관5 전세계약 가능
      전세 2억 관5 전세보험 가능

      """
    output = """
      보증금 10,000,000원 월세 650,000원 관리비 50,000원 (전세 안됩니다)
        조건: 보증금 10,000,000원, 월세 650,000원
        관리비: 50,000원
        환산 월비용: 750,000원 (전환율 연 6%)

      보증금 10,000,000원 월세 문의 관리비 50,000원 전세보험 가능
        조건: 보증금 10,000,000원, 월세 미상
        관리비: 50,000원
        환산 월비용: 미상

      반 전세 보증금 50,000,000원 월세 300,000원 관리비 50,000원
        조건: 보증금 50,000,000원, 월세 300,000원
        관리비: 50,000원
        환산 월비용: 600,000원 (전환율 연 6%)

      보증금 10,000,000원 월세 650,000원 관리비 50,000원 전세계약 가능
        조건: 보증금 10,000,000원, 월세 650,000원
        관리비: 50,000원
        환산 월비용: 750,000원 (전환율 연 6%)

      전세 200,000,000원 관리비 50,000원 전세보험 가능
        조건: 전세 보증금 200,000,000원
        관리비: 50,000원
        환산 월비용: 1,050,000원 (전환율 연 6%)


      """
    expect run_command("--rate 6", input: input) == CommandResult { stdout: output }
  })
}

test "a deposit whose rent is to be asked for isn't a 전세's" {
  expect offers_in("보증금 1000 월세 문의 관5 (전세는 어렵습니다)") == [monthly(1000, none)]
}

test "whatever is said of 전세, a deposit whose rent isn't known has no cost" {
  remark = each("전세는 어렵습니다", "전세 절대 불가", "전세도 협의", "전세 아님", "(구)전세집")
  for rent in [
    "월세 문의", "월세문의", "월세는 문의 주세요", "월세: 문의바람", "임대료 문의", "전월세 문의",
    "월세 60~65", "월 60~65", "월세 60만원대", "월세 50000", "월세 65 할인 가능", "월세65동향",
    "월세 65", "또는 월세 65", "500/65", "또는 500/60~65", "또는 503/65",
  ] {
    for text in [
      "보증금 1000 {rent} 관5 ({remark})",
      "{remark}, 보증금 1000 관5 {rent}",
      "{rent}, 보증금 1000 관5, {remark}",
    ] {
      expect (text, listing_of(text).offers.filter_map(offer => cost.monthly(offer, :unknown, 6)))
        == (text, [])
    }
  }
}

test "a 전세 keeps its cost if its amount is labelled, or nothing hints at a rent" {
  for lease in ["전세 2억", "2억 전세", "전세 보증금 2억", "전세 2억/0"] {
    for rent in ["월세 문의", "월세 60~65", "월 30"] {
      expect listing_of("{lease}, {rent}").offers == [:deposit_only(200_000_000)]
    }
  }

  for rest in [
    "월세 없음", "관리비 문의", "관리비 월 5~7", "3월 문의", "10/15", "3/15~3/20 입주",
    "세대수 1200/15", "전용 59",
  ] {
    expect listing_of("전세 남향 보증금 2억, {rest}").offers == [:deposit_only(200_000_000)]
  }
}

test "a second offer may have a rent" {
  text = each("전세 2억 또는 1000/80", "전세 2억, 월세 1000/80", "전세 2억 보증금 1000 월 80")
  expect offers_in(text) == [lease_of_2_eok, monthly(1000, 80)]
  expect offers_in(each("1000/80 전세 가능", "반전세 1000/80", "1000/80 전세대출 불가"))
    == [monthly(1000, 80)]
}

test "each way to announce a second offer" {
  word = each("또는", "혹은 원룸", "월세:", "보증금", "보/월", "반전세", "반전")
  expect offers_in("전세 2억 {word} 1000/80") == [lease_of_2_eok, monthly(1000, 80)]
  expect offers_in("1000/80 또는 전세 2억") == [monthly(1000, 80), lease_of_2_eok]
}

test "a pair beside a 전세 isn't a second offer just because it's large" {
  (before, pair, after) = each(
    ("전세 2억 세대수 ", "1200/15", ""),
    ("전세 2억 세대수 ", "1200/0", ""),
    ("전세 2억 또는 세대수 ", "1200/15", ""),
    ("전세 2억 주차 ", "1200/1000", ""),
    ("전세 2억, ", "1천/15", ""),
    ("전세 2억 ", "300/244", ""),
    ("전세 2억, 전세 ", "1억/10", ""),
    ("", "1200/15", " 전세 2억"),
  )
  read = listing_of(before + pair + after)
  expect read.offers == [lease_of_2_eok]
  expect read.report(5).lines()[0] == "{before}{pair}[확인]{after}".replace("2억", "200,000,000원")
}

test "one second offer doesn't vouch for another pair with the same rent" {
  read = listing_of("전세 2억 또는 1000/80 세대수 1200/80")
  expect read.offers == [lease_of_2_eok, monthly(1000, 80)]
  expect read.report(5).lines()[0].ends_with("세대수 1200/80[확인]")
}

test "전세, an amount and 가능 announce the pair before them as 또는 전세 does" {
  pair = each("1000/65", "천에 육십오", "1000만원/65만원", "1000/65/5", "200/30", "세대수 1200/15")
  for amount in ["1억5천", "1억 5000", "2억 5천만 원", "9000", "1000", "2.5"] {
    expected = offers_in("{pair} 또는 전세 {amount}")
    for lease in ["전세 {amount} 가능", "전세{amount} 가능합니다", "전세는 {amount}도 가능"] {
      for rest in [" {lease}", ", {lease}", "({lease})", " [{lease}]", ", ({lease})"] {
        expect offers_in(pair + rest) == expected
      }

      expect offers_in("({pair}) {lease}") == expected
    }
  }
}

test "전세 and 가능 announce only the pair straight before them, and give no 전세 a rent" {
  text = each(
    "1000/65 (전세 2억)",
    "1000/65 (전세 2억 불가능)",
    "1000/65 (전세 2억 대출 가능)",
    "1000/65 남향 (전세 2억 가능)",
    "1000/65 | 전세 2억 가능",
    "전세 2억 가능, 1000/65",
    "전세 1억/10 (전세 2억 가능)",
  )
  expect offers_in(text) == [lease_of_2_eok]
  for rest in ["월 10", "1200/15", "1200/65"] {
    expect offers_in("1000/65 (전세 2억 가능) {rest}") == [monthly(1000, 65), lease_of_2_eok]
  }
}

test "a pair and a 전세 that's also possible are two offers" with scenarios {
  with_tool(() => {
    input = """
      1000/65 (전세 1억5천 가능)
      전세 2억, 1000/80

      """
    output = """
      보증금 10,000,000원 월세 650,000원 (전세 150,000,000원 가능)
        조건 1: 보증금 10,000,000원, 월세 650,000원
        조건 2: 전세 보증금 150,000,000원
        관리비: 미상
        환산 월비용 1: 691,667원 + 관리비 미상 (전환율 연 5%)
        환산 월비용 2: 625,000원 + 관리비 미상 (전환율 연 5%)

      전세 200,000,000원, 1000/80[확인]
        조건: 전세 보증금 200,000,000원
        관리비: 미상
        환산 월비용: 833,333원 + 관리비 미상 (전환율 연 5%)
        확인: 1000/80 (전세 매물이라 월세로 읽지 않음)


      """
    expect run_command("--rate 5", input: input) == CommandResult { stdout: output }
  })
}

test "an unlabelled deposit is a 전세's unless the rent is to be asked for" with scenarios {
  with_tool(() => {
    input = """
      보증금 1000 월세 문의 관5 (전세는 어렵습니다)
      전세 남향 보증금 2억 관5
      전세 2억 관5 월세 30

      """
    output = """
      보증금 10,000,000원 월세 문의 관리비 50,000원 (전세는 어렵습니다)
        조건: 보증금 10,000,000원, 월세 미상
        관리비: 50,000원
        환산 월비용: 미상

      전세 남향 보증금 200,000,000원 관리비 50,000원
        조건: 전세 보증금 200,000,000원
        관리비: 50,000원
        환산 월비용: 1,050,000원 (전환율 연 6%)

      전세 200,000,000원 관리비 50,000원 월세 30[확인]
        조건: 전세 보증금 200,000,000원
        관리비: 50,000원
        환산 월비용: 1,050,000원 (전환율 연 6%)
        확인: 30 (전세 매물이라 월세로 읽지 않음)


      """
    expect run_command("--rate 6", input: input) == CommandResult { stdout: output }
  })
}
