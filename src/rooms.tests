import server/scenarios { CommandResult, run_command }
import ./cost
import ./fees { Fee }
import ./helpers { fee_in, listing_of }
import ./main { with_tool }

test "with two rooms, any mention of a fee sends the reader to the message" {
  expect fee_in("101호 1000/65{each("/5", "+5", " 관리비 문의")}, 202호 500/40") == :unclear
  expect fee_in("101호 1000/65 관5, 202호 500/40 관5") == :unclear
  expect fee_in("101호 1000/65, 202호 500/40") == :unknown
}

// Some are flagged, alone or beside a 전세, and so aren't listed in the terms.
const room_prices: List<Text> = [
  "1000/65", "500/40", "보증금 500 월세 40", "전세 2억", "1000/60~65", "30/30", "1203/45",
]

test "a fee never passes between the offers of two numbered rooms" {
  fee = each("관5", "관리비 없음", "관포", "관리비 5 포함", "관리비 별도")
  for first in room_prices {
    for second in room_prices {
      for text in [
        "101호 {first} {fee}, 202호 {second}",
        "101호는 {first}, 202호는 {second} {fee}",
        "B01호실 {first} {fee} | 2 호 {second}",
        "{first} (101호) {fee}, {second} (202호)",
      ] {
        found = listing_of(text)
        expect (text, found.fee) == (text, Fee.unclear)
        expect found.offers.all(offer => cost.monthly(offer, found.fee, 5)?.has_fee != true)
      }
    }
  }
}

test "offers share their fee unless they're for two numbered rooms" {
  text = each(
    "1000/65 또는 2000/60",
    "101호 1000/65, 101호 2000/60",
    "2호선 6호선역세권 101호 1000/65 또는 2000/60",
    "101동 102동 301호 1000/65 또는 2000/60",
    "101호 1000/65 또는 2000/60 호가 조정",
    "101호, 202호 1000/65",
    "101호, 202호 1000/65 (보증금 천, 월세 65만원) 10/15",
  )
  expect listing_of("{text} 관5").fee == :charged(50_000)
}

test "two numbered rooms don't share a fee, but one room's offers do" with scenarios {
  with_tool(() => {
    input = """
      101호 1000/65 관5, 202호 500/40
      2호선 6호선 101호 1000/65 또는 2000/60 관5

      """
    output = """
      101호 보증금 10,000,000원 월세 650,000원 관리비 50,000원, 202호 보증금 5,000,000원 월세 400,000원
        조건 1: 보증금 10,000,000원, 월세 650,000원
        조건 2: 보증금 5,000,000원, 월세 400,000원
        관리비: 미상 (원문 확인)
        환산 월비용 1: 691,667원 + 관리비 미상 (전환율 연 5%)
        환산 월비용 2: 420,833원 + 관리비 미상 (전환율 연 5%)

      2호선 6호선 101호 보증금 10,000,000원 월세 650,000원 또는 보증금 20,000,000원 월세 600,000원 관리비 50,000원
        조건 1: 보증금 10,000,000원, 월세 650,000원
        조건 2: 보증금 20,000,000원, 월세 600,000원
        관리비: 50,000원
        환산 월비용 1: 741,667원 (전환율 연 5%)
        환산 월비용 2: 733,333원 (전환율 연 5%)


      """
    expect run_command("--rate 5", input: input) == CommandResult { stdout: output }
  })
}
