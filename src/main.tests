// These tests run the real main on a simulated machine.
import server/scenarios { CommandResult, run_command }

const rent_report =
  "월세 650,000원\n  조건: 보증금 미상, 월세 650,000원\n  관리비: 미상\n  환산 월비용: 미상\n\n"

// The tests of each subject use this too, to check a whole report.
pub fn with_tool(scene: fn()) {
  scenarios.run(
    main,
    autostart: false,
    files: [("in", "월세 65\n"), ("office", "세# = 월세\n")],
    scene,
  )
}

test "messages come from a file or standard input" with scenarios {
  with_tool(() => {
    expect run_command("-r 5 in") == CommandResult { stdout: rent_report }
    expect run_command("-r 5", input: "월세 65") == CommandResult { stdout: rent_report }
    expect run_command("-r 5 x")
      == CommandResult { exit_code: 2, stderr: "expand-listing: \"x\": no such file or folder\n" }
  })
}

test "a line that isn't UTF-8 is reported, and the rest are expanded" with scenarios {
  with_tool(() => {
    expect run_command("-r 5", input: concat([[0xbf, 0xf9], "\n월세 65\n"])) == CommandResult {
      exit_code: 1,
      stdout: rent_report,
      stderr: "expand-listing: line 1 isn't UTF-8, so its message was skipped\n",
    }
  })
}

test "the rate has to be given, as a percentage" with scenarios {
  with_tool(() => {
    for arguments in ["in", "in --rate -1", "in --rate 100.01", "in --rate five"] {
      result = run_command(arguments)
      expect result.exit_code == 2 and result.stdout == "" and result.stderr.contains("--rate")
    }

    expect run_command("--rate 4.5", input: "1000/65/5").stdout.contains("환산 월비용: 737,500원 (")
  })
}

test "the office's glossary is used, and a bad or missing one is refused" with scenarios {
  with_tool(() => {
    expect run_command("-r 5 -g office", input: "세65") == CommandResult { stdout: rent_report }
    expect run_command("-r 5 -g in in") == CommandResult {
      exit_code: 2,
      stderr: "expand-listing: glossary line 1: expected SHORTHAND = MEANING\n",
    }

    expect run_command("-r 5 -g x in")
      == CommandResult { exit_code: 2, stderr: "expand-listing: \"x\": no such file or folder\n" }
  })
}

test "each line is a message, so a fee stays with its own listing" with scenarios {
  with_tool(() => {
    expect run_command("-r 5", input: "관리비 5\r\n\r\n월세 65\r\n").stdout
      .ends_with("\n\n{rent_report}")
    expect run_command("-r 5") == CommandResult {}
  })
}

test "a message may be a paragraph" with scenarios {
  with_tool(() => {
    input = "망원동 월세\n301\n보증금 1000\n월세 65\n관리비 5\n포함: 수도\n \n월세 65"
    expect run_command("-r 6 -p", input: input).stdout == """
      망원동 월세 | 301 | 보증금 10,000,000원 | 월세 650,000원 | 관리비 50,000원 | 포함: 수도
        조건: 보증금 10,000,000원, 월세 650,000원
        관리비: 50,000원
        포함 항목: 수도
        환산 월비용: 750,000원 (전환율 연 6%)

      {rent_report}
      """
  })
}

test "a paragraph with a damaged line isn't read in part" with scenarios {
  with_tool(() => {
    result = run_command("-r 5 -p", input: concat(["1000/65\n", [0xbf, 0xf9], "\n\n월세 65"]))
    expect result.exit_code == 1 and result.stdout == rent_report
  })
}

test "a line with only a zero-width space ends a paragraph" with scenarios {
  with_tool(() => {
    expect run_command("-r 5 -p", input: "관리비 5\n\u{200b}\n월세 65").stdout
      .ends_with("\n\n{rent_report}")
  })
}

test "any line that looks blank acts as a blank one" with scenarios {
  with_tool(() => {
    blanks = ["", " ", "\u{a0}", "\u{3000}", "\u{200b}", "\u{feff}"]
    for arguments in ["-r 5", "-r 5 -p"] {
      expected = run_command(arguments, input: "관리비 5\n\n월세 65")
      for first in blanks {
        for second in blanks {
          expect run_command(arguments, input: "관리비 5\n{first}{second}\n월세 65") == expected
        }
      }
    }
  })
}

test "a lone CR, U+2028 and U+2029 each end a message" with scenarios {
  with_tool(() => {
    input = "1000/65 관5\r500/40\u{2028}1000/65 관5\u{2029}500/40\r"
    output = """
      보증금 10,000,000원 월세 650,000원 관리비 50,000원
        조건: 보증금 10,000,000원, 월세 650,000원
        관리비: 50,000원
        환산 월비용: 741,667원 (전환율 연 5%)

      보증금 5,000,000원 월세 400,000원
        조건: 보증금 5,000,000원, 월세 400,000원
        관리비: 미상
        환산 월비용: 420,833원 + 관리비 미상 (전환율 연 5%)

      보증금 10,000,000원 월세 650,000원 관리비 50,000원
        조건: 보증금 10,000,000원, 월세 650,000원
        관리비: 50,000원
        환산 월비용: 741,667원 (전환율 연 5%)

      보증금 5,000,000원 월세 400,000원
        조건: 보증금 5,000,000원, 월세 400,000원
        관리비: 미상
        환산 월비용: 420,833원 + 관리비 미상 (전환율 연 5%)


      """
    expect run_command("--rate 5", input: input) == CommandResult { stdout: output }
  })
}

test "CR LF is one line break, and two CRs end a paragraph" with scenarios {
  with_tool(() => {
    input = "1000/65\r\n관5\r\r500/40\r\n"
    output = """
      보증금 10,000,000원 월세 650,000원 | 관리비 50,000원
        조건: 보증금 10,000,000원, 월세 650,000원
        관리비: 50,000원
        환산 월비용: 741,667원 (전환율 연 5%)

      보증금 5,000,000원 월세 400,000원
        조건: 보증금 5,000,000원, 월세 400,000원
        관리비: 미상
        환산 월비용: 420,833원 + 관리비 미상 (전환율 연 5%)


      """
    expect run_command("--rate 5 --paragraphs", input: input) == CommandResult { stdout: output }
  })
}

const line_endings: List<Text> = ["\r\n", "\r", "\u{2028}", "\u{2029}"]

fn lines_ending_in(first: Str, second: Str) -> List<u8> {
  concat([
    "1000/65{first}관5{second}{first}500/40{second}",
    [0xbf, 0xe2],
    "{first}{second}월세 65{second}",
  ])
}

test "any line break acts as LF does, even beside a blank or damaged line" with scenarios {
  with_tool(() => {
    for arguments in ["-r 5", "-r 5 -p", "-r 5 --rank", "-r 5 -p --rank"] {
      expected = run_command(arguments, input: lines_ending_in("\n", "\n"))
      for first in line_endings {
        for second in line_endings {
          expect run_command(arguments, input: lines_ending_in(first, second)) == expected
        }
      }
    }
  })
}

test "any line break ends an entry in the glossary" with scenarios {
  with_tool(() => {
    for ending in line_endings {
      scenarios.write_file("office", "# ours{ending}1R = 원룸{ending}세# = 월세{ending}")
      expect run_command("-r 5 -g office", input: "세65") == CommandResult { stdout: rent_report }
      scenarios.write_file("office", "1R = 원룸{ending}{ending}oops")
      expect run_command("-r 5 -g office").stderr.contains("glossary line 3:")
    }
  })
}

test "a damaged message isn't counted in a shortlist, but its lines are" with scenarios {
  with_tool(() => {
    for arguments in ["-r 5 --rank", "-r 5 --rank -p"] {
      expect run_command(arguments, input: concat([[0xbf, 0xf9], "\n\n\n월세 65"]))
        == CommandResult {
          exit_code: 1,
          stdout: "확인 필요 (4행): 가격 미상\n{rent_report}전체 1건: 적합 0, 확인 필요 1, 제외 0\n",
          stderr: "expand-listing: line 1 isn't UTF-8, so its message was skipped\n",
        }
    }
  })
}

test "input that can't be read gives no shortlist" with scenarios {
  with_tool(() => { expect run_command("-r 5 --rank x") == run_command("-r 5 x") })
}

pub fn expect_wrong_option(arguments: Str, name: Str) {
  result = run_command("--rate 5 {arguments}", input: "1000/65 관5 8평\n")
  expect result.exit_code == 2 and result.stdout == "" and result.stderr.lines()[0].contains(name)
}

test "a quote comes after the cost and before any flag, and needs no fee" with scenarios {
  with_tool(() => {
    input = """
      망원동 1000/65 관5 7평
      신림동 3000/40 3/5 남향

      """
    output = """
      망원동 보증금 10,000,000원 월세 650,000원 관리비 50,000원 7평
        조건: 보증금 10,000,000원, 월세 650,000원
        관리비: 50,000원
        면적: 7평 (23.14㎡)
        환산 월비용: 741,667원 (전환율 연 5%)
        조정 조건: 보증금 20,000,000원, 월세 608,334원

      신림동 보증금 30,000,000원 월세 400,000원 3/5[확인] 남향
        조건: 보증금 30,000,000원, 월세 400,000원
        관리비: 미상
        환산 월비용: 525,000원 + 관리비 미상 (전환율 연 5%)
        조정 조건: 보증금 20,000,000원, 월세 441,667원
        확인: 3/5 (가격인지 층이나 날짜인지 알 수 없음)


      """
    expect run_command("--rate 5 --at-deposit 2000", input: input)
      == CommandResult { stdout: output }
  })
}

test "each offer's quote has that offer's number" with scenarios {
  with_tool(() => {
    input = """
      봉천동 1000/65 또는 5000/35 관5

      """
    output = """
      봉천동 보증금 10,000,000원 월세 650,000원 또는 보증금 50,000,000원 월세 350,000원 관리비 50,000원
        조건 1: 보증금 10,000,000원, 월세 650,000원
        조건 2: 보증금 50,000,000원, 월세 350,000원
        관리비: 50,000원
        환산 월비용 1: 741,667원 (전환율 연 5%)
        환산 월비용 2: 608,333원 (전환율 연 5%)
        조정 조건 1: 보증금 30,000,000원, 월세 566,667원
        조정 조건 2: 보증금 30,000,000원, 월세 433,333원


      """
    expect run_command("--rate 5 --at-deposit 3천", input: input)
      == CommandResult { stdout: output }
  })
}

test "a quote's rent may be zero, but not below it or unknown" with scenarios {
  with_tool(() => {
    input = """
      합정동 2000/40 관5
      성산동 2000/39 관5
      서교동 1억/30 관포
      연남동 월세 50 관5

      """
    output = """
      합정동 보증금 20,000,000원 월세 400,000원 관리비 50,000원
        조건: 보증금 20,000,000원, 월세 400,000원
        관리비: 50,000원
        환산 월비용: 550,000원 (전환율 연 6%)
        조정 조건: 보증금 100,000,000원, 월세 0원

      성산동 보증금 20,000,000원 월세 390,000원 관리비 50,000원
        조건: 보증금 20,000,000원, 월세 390,000원
        관리비: 50,000원
        환산 월비용: 540,000원 (전환율 연 6%)
        조정 조건: 불가

      서교동 보증금 100,000,000원 월세 300,000원 관리비 포함
        조건: 보증금 100,000,000원, 월세 300,000원
        관리비: 포함
        환산 월비용: 800,000원 (전환율 연 6%)
        조정 조건: 보증금 100,000,000원, 월세 300,000원

      연남동 월세 500,000원 관리비 50,000원
        조건: 보증금 미상, 월세 500,000원
        관리비: 50,000원
        환산 월비용: 미상
        조정 조건: 미상


      """
    expect run_command("--rate 6 --at-deposit 1억", input: input)
      == CommandResult { stdout: output }
  })
}

test "a client may put down no deposit" with scenarios {
  with_tool(() => {
    input = """
      망원동 1000/65/5

      """
    output = """
      망원동 보증금 10,000,000원 월세 650,000원 관리비 50,000원
        조건: 보증금 10,000,000원, 월세 650,000원
        관리비: 50,000원
        환산 월비용: 737,500원 (전환율 연 4.5%)
        조정 조건: 보증금 0원, 월세 687,500원


      """
    expect run_command("--rate 4.5 --at-deposit 0", input: input)
      == CommandResult { stdout: output }
  })
}

test "a shortlist has the quotes, but goes by the offers as they were written" with scenarios {
  with_tool(() => {
    input = """
      망원동 1000/65 관5
      상도동 3000/40 관5
      신림동 500/45 관7

      """
    output = """
      1위 (3행): 540,833원
      신림동 보증금 5,000,000원 월세 450,000원 관리비 70,000원
        조건: 보증금 5,000,000원, 월세 450,000원
        관리비: 70,000원
        환산 월비용: 540,833원 (전환율 연 5%)
        조정 조건: 보증금 15,000,000원, 월세 408,333원

      2위 (1행): 741,667원
      망원동 보증금 10,000,000원 월세 650,000원 관리비 50,000원
        조건: 보증금 10,000,000원, 월세 650,000원
        관리비: 50,000원
        환산 월비용: 741,667원 (전환율 연 5%)
        조정 조건: 보증금 15,000,000원, 월세 629,167원

      전체 3건: 적합 2, 확인 필요 0, 제외 1

      """
    expect run_command("--rate 5 --rank --max-deposit 2000 --at-deposit 1500", input: input)
      == CommandResult { stdout: output }
  })
}

test "--at-deposit refuses what --max-deposit does" with scenarios {
  with_tool(() => {
    for value in ["1000~2000", "''", "-2000", "없음", "1203", "700000", "'약 2000'", "1000/65"] {
      expect_wrong_option("--rank --max-deposit {value}", "--max-deposit")
      expect_wrong_option("--at-deposit {value}", "--at-deposit")
      expect_wrong_option("--rank --max-deposit 3000 --at-deposit {value}", "--at-deposit")
    }

    expect run_command("-r 5 --at-deposit 1000~2000").exit_code == 2
  })
}

test "--at-deposit is read as a 보증금, with the office's glossary" with scenarios {
  with_tool(() => {
    scenarios.write_file("office", "한장 = 100만\n")
    for value in ["100", "백만", "1,000,000원", "한장"] {
      expect run_command("-r 6 -g office --at-deposit {value}", input: "1000/65").stdout
        .ends_with("\n  조정 조건: 보증금 1,000,000원, 월세 695,000원\n\n")
    }
  })
}

test "a 전세 isn't quoted a rent, but the monthly offer beside it is" with scenarios {
  with_tool(() => {
    for arguments in ["-r 6 --at-deposit 2000", "-r 6 --at-deposit 2000 --rank"] {
      expect run_command(arguments, input: "전세 2억 또는 1000/80 관5").stdout
        .contains("\n  조정 조건 1: 불가\n  조정 조건 2: 보증금 20,000,000원, 월세 750,000원\n\n")
    }
  })
}

test "an offer with a rent of zero is quoted as a 전세 is" with scenarios {
  with_tool(() => {
    input = """
      보증금 2억 월세 없음
      2억/0
      101호 전세 1억8천, 202호 전세 2억/0
      1억/0 관5
      2억/1 관5

      """
    output = """
      보증금 200,000,000원 월세 0원
        조건: 보증금 200,000,000원, 월세 0원
        관리비: 미상
        환산 월비용: 1,000,000원 + 관리비 미상 (전환율 연 6%)
        조정 조건: 불가

      보증금 200,000,000원 월세 0원
        조건: 보증금 200,000,000원, 월세 0원
        관리비: 미상
        환산 월비용: 1,000,000원 + 관리비 미상 (전환율 연 6%)
        조정 조건: 불가

      101호 전세 180,000,000원, 202호 전세 보증금 200,000,000원 월세 0원
        조건 1: 전세 보증금 180,000,000원
        조건 2: 보증금 200,000,000원, 월세 0원
        관리비: 미상
        환산 월비용 1: 900,000원 + 관리비 미상 (전환율 연 6%)
        환산 월비용 2: 1,000,000원 + 관리비 미상 (전환율 연 6%)
        조정 조건 1: 불가
        조정 조건 2: 불가

      보증금 100,000,000원 월세 0원 관리비 50,000원
        조건: 보증금 100,000,000원, 월세 0원
        관리비: 50,000원
        환산 월비용: 550,000원 (전환율 연 6%)
        조정 조건: 보증금 100,000,000원, 월세 0원

      보증금 200,000,000원 월세 10,000원 관리비 50,000원
        조건: 보증금 200,000,000원, 월세 10,000원
        관리비: 50,000원
        환산 월비용: 1,060,000원 (전환율 연 6%)
        조정 조건: 보증금 100,000,000원, 월세 510,000원


      """
    expect run_command("--rate 6 --at-deposit 1억", input: input)
      == CommandResult { stdout: output }
  })
}
