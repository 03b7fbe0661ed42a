import server/scenarios { CommandResult, run_command }
import ./main { expect_wrong_option, with_tool }
import ./numerals { max_whole }

const usual: Offer = :monthly(10_000_000, 650_000)

test "the client's deposit may be above the offer's, below it or the same" {
  expect describe(usual, 20_000_000, 5) == "보증금 20,000,000원, 월세 608,334원"
  expect describe(usual, 0, 4.5) == "보증금 0원, 월세 687,500원"
  expect describe(usual, 10_000_000, 5) == "보증금 10,000,000원, 월세 650,000원"
  expect describe(usual, 20_000_000, 0) == "보증금 20,000,000원, 월세 650,000원"
}

test "each deposit's share is rounded by itself, and half a won rounds up" {
  expect quote(:monthly(99, 1000), 100, 6) == :rent(999)
  expect quote(:monthly(100, 1000), 299, 6) == :rent(1000)
}

test "a rent may fall to zero, but not a won below it" {
  expect describe(:monthly(20_000_000, 400_000), 100_000_000, 6) == "보증금 100,000,000원, 월세 0원"
  expect describe(:monthly(20_000_000, 399_999), 100_000_000, 6) == "불가"
}

test "an offer with no cost has no quote" {
  offer: Offer = each(:deposit_only(none), :monthly(none, 650_000), :monthly(10_000_000, none))
  expect describe(offer, each(0, 10_000_000), each(0, 5)) == "미상"
}

test "a 전세 never acquires a rent, even of one won" {
  lease: Offer = :deposit_only(200_000_000)
  expect describe(lease, each(0, 20_000_000, 199_999_800, 300_000_000), 6) == "불가"
  expect describe(lease, 200_000_000, 6) == "보증금 200,000,000원, 월세 0원"
}

test "any offer with a rent of zero is quoted just as a 전세 is" (
  held: Won,
  other: Won,
  rate: Rate,
) {
  expect quote(:monthly(50_000_000, 0), 20_000_000, 6) == :impossible
  for deposit in [held, other] {
    expect quote(:monthly(held, 0), deposit, rate) == quote(:deposit_only(held), deposit, rate)
  }
}

test "the largest amounts fit" {
  expect quote(:monthly(max_whole, max_whole), 0, 100) == :rent(1_083_333_333_333_333_333)
  expect quote(:monthly(0, 0), max_whole, 100) == :impossible
}

test "a quote comes after the cost and before any flag, and needs no fee" with scenarios {
  with_tool(() => {
    input = """
      망원동 1000/65 관5 7평
      신림동 3000/40 3/5 남향

      """
    output = """
      망원동 보증금 10,000,000원 월세 650,000원 관리비 50,000원 7평
        조건: 보증금 10,000,000원, 월세 650,000원
        관리비: 50,000원
        면적: 7평 (23.14㎡)
        환산 월비용: 741,667원 (전환율 연 5%)
        조정 조건: 보증금 20,000,000원, 월세 608,334원

      신림동 보증금 30,000,000원 월세 400,000원 3/5[확인] 남향
        조건: 보증금 30,000,000원, 월세 400,000원
        관리비: 미상
        환산 월비용: 525,000원 + 관리비 미상 (전환율 연 5%)
        조정 조건: 보증금 20,000,000원, 월세 441,667원
        확인: 3/5 (가격인지 층이나 날짜인지 알 수 없음)


      """
    expect run_command("--rate 5 --at-deposit 2000", input: input)
      == CommandResult { stdout: output }
  })
}

test "each offer's quote has that offer's number" with scenarios {
  with_tool(() => {
    input = """
      봉천동 1000/65 또는 5000/35 관5

      """
    output = """
      봉천동 보증금 10,000,000원 월세 650,000원 또는 보증금 50,000,000원 월세 350,000원 관리비 50,000원
        조건 1: 보증금 10,000,000원, 월세 650,000원
        조건 2: 보증금 50,000,000원, 월세 350,000원
        관리비: 50,000원
        환산 월비용 1: 741,667원 (전환율 연 5%)
        환산 월비용 2: 608,333원 (전환율 연 5%)
        조정 조건 1: 보증금 30,000,000원, 월세 566,667원
        조정 조건 2: 보증금 30,000,000원, 월세 433,333원


      """
    expect run_command("--rate 5 --at-deposit 3천", input: input)
      == CommandResult { stdout: output }
  })
}

test "a quote's rent may be zero, but not below it or unknown" with scenarios {
  with_tool(() => {
    input = """
      합정동 2000/40 관5
      성산동 2000/39 관5
      서교동 1억/30 관포
      연남동 월세 50 관5

      """
    output = """
      합정동 보증금 20,000,000원 월세 400,000원 관리비 50,000원
        조건: 보증금 20,000,000원, 월세 400,000원
        관리비: 50,000원
        환산 월비용: 550,000원 (전환율 연 6%)
        조정 조건: 보증금 100,000,000원, 월세 0원

      성산동 보증금 20,000,000원 월세 390,000원 관리비 50,000원
        조건: 보증금 20,000,000원, 월세 390,000원
        관리비: 50,000원
        환산 월비용: 540,000원 (전환율 연 6%)
        조정 조건: 불가

      서교동 보증금 100,000,000원 월세 300,000원 관리비 포함
        조건: 보증금 100,000,000원, 월세 300,000원
        관리비: 포함
        환산 월비용: 800,000원 (전환율 연 6%)
        조정 조건: 보증금 100,000,000원, 월세 300,000원

      연남동 월세 500,000원 관리비 50,000원
        조건: 보증금 미상, 월세 500,000원
        관리비: 50,000원
        환산 월비용: 미상
        조정 조건: 미상


      """
    expect run_command("--rate 6 --at-deposit 1억", input: input)
      == CommandResult { stdout: output }
  })
}

test "a client may put down no deposit" with scenarios {
  with_tool(() => {
    input = """
      망원동 1000/65/5

      """
    output = """
      망원동 보증금 10,000,000원 월세 650,000원 관리비 50,000원
        조건: 보증금 10,000,000원, 월세 650,000원
        관리비: 50,000원
        환산 월비용: 737,500원 (전환율 연 4.5%)
        조정 조건: 보증금 0원, 월세 687,500원


      """
    expect run_command("--rate 4.5 --at-deposit 0", input: input)
      == CommandResult { stdout: output }
  })
}

test "a 전세 isn't quoted a rent, but the monthly offer beside it is" with scenarios {
  with_tool(() => {
    for arguments in ["-r 6 --at-deposit 2000", "-r 6 --at-deposit 2000 --rank"] {
      expect run_command(arguments, input: "전세 2억 또는 1000/80 관5").stdout
        .contains("\n  조정 조건 1: 불가\n  조정 조건 2: 보증금 20,000,000원, 월세 750,000원\n\n")
    }
  })
}

test "an offer with a rent of zero is quoted as a 전세 is" with scenarios {
  with_tool(() => {
    input = """
      보증금 2억 월세 없음
      2억/0
      101호 전세 1억8천, 202호 전세 2억/0
      1억/0 관5
      2억/1 관5

      """
    output = """
      보증금 200,000,000원 월세 0원
        조건: 보증금 200,000,000원, 월세 0원
        관리비: 미상
        환산 월비용: 1,000,000원 + 관리비 미상 (전환율 연 6%)
        조정 조건: 불가

      보증금 200,000,000원 월세 0원
        조건: 보증금 200,000,000원, 월세 0원
        관리비: 미상
        환산 월비용: 1,000,000원 + 관리비 미상 (전환율 연 6%)
        조정 조건: 불가

      101호 전세 180,000,000원, 202호 전세 보증금 200,000,000원 월세 0원
        조건 1: 전세 보증금 180,000,000원
        조건 2: 보증금 200,000,000원, 월세 0원
        관리비: 미상
        환산 월비용 1: 900,000원 + 관리비 미상 (전환율 연 6%)
        환산 월비용 2: 1,000,000원 + 관리비 미상 (전환율 연 6%)
        조정 조건 1: 불가
        조정 조건 2: 불가

      보증금 100,000,000원 월세 0원 관리비 50,000원
        조건: 보증금 100,000,000원, 월세 0원
        관리비: 50,000원
        환산 월비용: 550,000원 (전환율 연 6%)
        조정 조건: 보증금 100,000,000원, 월세 0원

      보증금 200,000,000원 월세 10,000원 관리비 50,000원
        조건: 보증금 200,000,000원, 월세 10,000원
        관리비: 50,000원
        환산 월비용: 1,060,000원 (전환율 연 6%)
        조정 조건: 보증금 100,000,000원, 월세 510,000원


      """
    expect run_command("--rate 6 --at-deposit 1억", input: input)
      == CommandResult { stdout: output }
  })
}

test "a shortlist has the quotes, but goes by the offers as they were written" with scenarios {
  with_tool(() => {
    input = """
      망원동 1000/65 관5
      상도동 3000/40 관5
      신림동 500/45 관7

      """
    output = """
      1위 (3행): 540,833원
      신림동 보증금 5,000,000원 월세 450,000원 관리비 70,000원
        조건: 보증금 5,000,000원, 월세 450,000원
        관리비: 70,000원
        환산 월비용: 540,833원 (전환율 연 5%)
        조정 조건: 보증금 15,000,000원, 월세 408,333원

      2위 (1행): 741,667원
      망원동 보증금 10,000,000원 월세 650,000원 관리비 50,000원
        조건: 보증금 10,000,000원, 월세 650,000원
        관리비: 50,000원
        환산 월비용: 741,667원 (전환율 연 5%)
        조정 조건: 보증금 15,000,000원, 월세 629,167원

      전체 3건: 적합 2, 확인 필요 0, 제외 1

      """
    expect run_command("--rate 5 --rank --max-deposit 2000 --at-deposit 1500", input: input)
      == CommandResult { stdout: output }
  })
}

test "--at-deposit refuses what --max-deposit does" with scenarios {
  with_tool(() => {
    for value in ["1000~2000", "''", "-2000", "없음", "1203", "700000", "'약 2000'", "1000/65"] {
      expect_wrong_option("--rank --max-deposit {value}", "--max-deposit")
      expect_wrong_option("--at-deposit {value}", "--at-deposit")
      expect_wrong_option("--rank --max-deposit 3000 --at-deposit {value}", "--at-deposit")
    }

    expect run_command("-r 5 --at-deposit 1000~2000").exit_code == 2
  })
}

test "--at-deposit is read as a 보증금, with the office's glossary" with scenarios {
  with_tool(() => {
    scenarios.write_file("office", "한장 = 100만\n")
    for value in ["100", "백만", "1,000,000원", "한장"] {
      expect run_command("-r 6 -g office --at-deposit {value}", input: "1000/65").stdout
        .ends_with("\n  조정 조건: 보증금 1,000,000원, 월세 695,000원\n\n")
    }
  })
}
