// Tests how the command reads its input and its options, by running the real main on a simulated
// machine.
import server/scenarios { CommandResult, run_command }

const rent_report =
  "월세 650,000원\n  조건: 보증금 미상, 월세 650,000원\n  관리비: 미상\n  환산 월비용: 미상\n\n"

// The tests of each subject use this too, to check a whole report.
pub fn with_tool(scene: fn()) {
  scenarios.run(
    main,
    autostart: false,
    files: [("in", "월세 65\n"), ("office", "세# = 월세\n")],
    scene,
  )
}

pub fn expect_wrong_option(arguments: Str, name: Str) {
  result = run_command("--rate 5 {arguments}", input: "1000/65 관5 8평\n")
  expect result.exit_code == 2 and result.stdout == "" and result.stderr.lines()[0].contains(name)
}

test "messages come from a file or standard input" with scenarios {
  with_tool(() => {
    expect run_command("-r 5 in") == CommandResult { stdout: rent_report }
    expect run_command("-r 5", input: "월세 65") == CommandResult { stdout: rent_report }
    expect run_command("-r 5 x")
      == CommandResult { exit_code: 2, stderr: "expand-listing: \"x\": no such file or folder\n" }
  })
}

test "a line that isn't UTF-8 is reported, and the rest are expanded" with scenarios {
  with_tool(() => {
    expect run_command("-r 5", input: concat([[0xbf, 0xf9], "\n월세 65\n"])) == CommandResult {
      exit_code: 1,
      stdout: rent_report,
      stderr: "expand-listing: line 1 isn't UTF-8, so its message was skipped\n",
    }
  })
}

test "the rate has to be given, as a percentage" with scenarios {
  with_tool(() => {
    for arguments in ["in", "in --rate -1", "in --rate 100.01", "in --rate five"] {
      result = run_command(arguments)
      expect result.exit_code == 2 and result.stdout == "" and result.stderr.contains("--rate")
    }

    expect run_command("--rate 4.5", input: "1000/65/5").stdout.contains("환산 월비용: 737,500원 (")
  })
}

test "the office's glossary is used, and a bad or missing one is refused" with scenarios {
  with_tool(() => {
    expect run_command("-r 5 -g office", input: "세65") == CommandResult { stdout: rent_report }
    expect run_command("-r 5 -g in in") == CommandResult {
      exit_code: 2,
      stderr: "expand-listing: glossary line 1: expected SHORTHAND = MEANING\n",
    }

    expect run_command("-r 5 -g x in")
      == CommandResult { exit_code: 2, stderr: "expand-listing: \"x\": no such file or folder\n" }
  })
}

test "each line is a message, so a fee stays with its own listing" with scenarios {
  with_tool(() => {
    expect run_command("-r 5", input: "관리비 5\r\n\r\n월세 65\r\n").stdout
      .ends_with("\n\n{rent_report}")
    expect run_command("-r 5") == CommandResult {}
  })
}

test "a message may be a paragraph" with scenarios {
  with_tool(() => {
    input = "망원동 월세\n301\n보증금 1000\n월세 65\n관리비 5\n포함: 수도\n \n월세 65"
    expect run_command("-r 6 -p", input: input).stdout == """
      망원동 월세 | 301 | 보증금 10,000,000원 | 월세 650,000원 | 관리비 50,000원 | 포함: 수도
        조건: 보증금 10,000,000원, 월세 650,000원
        관리비: 50,000원
        포함 항목: 수도
        환산 월비용: 750,000원 (전환율 연 6%)

      {rent_report}
      """
  })
}

test "a paragraph with a damaged line isn't read in part" with scenarios {
  with_tool(() => {
    result = run_command("-r 5 -p", input: concat(["1000/65\n", [0xbf, 0xf9], "\n\n월세 65"]))
    expect result.exit_code == 1 and result.stdout == rent_report
  })
}

test "a line with only a zero-width space ends a paragraph" with scenarios {
  with_tool(() => {
    expect run_command("-r 5 -p", input: "관리비 5\n\u{200b}\n월세 65").stdout
      .ends_with("\n\n{rent_report}")
  })
}

test "any line that looks blank acts as a blank one" with scenarios {
  with_tool(() => {
    blanks = ["", " ", "\u{a0}", "\u{3000}", "\u{200b}", "\u{feff}"]
    for arguments in ["-r 5", "-r 5 -p"] {
      expected = run_command(arguments, input: "관리비 5\n\n월세 65")
      for first in blanks {
        for second in blanks {
          expect run_command(arguments, input: "관리비 5\n{first}{second}\n월세 65") == expected
        }
      }
    }
  })
}

test "a lone CR, U+2028 and U+2029 each end a message" with scenarios {
  with_tool(() => {
    input = "1000/65 관5\r500/40\u{2028}1000/65 관5\u{2029}500/40\r"
    output = """
      보증금 10,000,000원 월세 650,000원 관리비 50,000원
        조건: 보증금 10,000,000원, 월세 650,000원
        관리비: 50,000원
        환산 월비용: 741,667원 (전환율 연 5%)

      보증금 5,000,000원 월세 400,000원
        조건: 보증금 5,000,000원, 월세 400,000원
        관리비: 미상
        환산 월비용: 420,833원 + 관리비 미상 (전환율 연 5%)

      보증금 10,000,000원 월세 650,000원 관리비 50,000원
        조건: 보증금 10,000,000원, 월세 650,000원
        관리비: 50,000원
        환산 월비용: 741,667원 (전환율 연 5%)

      보증금 5,000,000원 월세 400,000원
        조건: 보증금 5,000,000원, 월세 400,000원
        관리비: 미상
        환산 월비용: 420,833원 + 관리비 미상 (전환율 연 5%)


      """
    expect run_command("--rate 5", input: input) == CommandResult { stdout: output }
  })
}

test "CR LF is one line break, and two CRs end a paragraph" with scenarios {
  with_tool(() => {
    input = "1000/65\r\n관5\r\r500/40\r\n"
    output = """
      보증금 10,000,000원 월세 650,000원 | 관리비 50,000원
        조건: 보증금 10,000,000원, 월세 650,000원
        관리비: 50,000원
        환산 월비용: 741,667원 (전환율 연 5%)

      보증금 5,000,000원 월세 400,000원
        조건: 보증금 5,000,000원, 월세 400,000원
        관리비: 미상
        환산 월비용: 420,833원 + 관리비 미상 (전환율 연 5%)


      """
    expect run_command("--rate 5 --paragraphs", input: input) == CommandResult { stdout: output }
  })
}

const line_endings: List<Text> = ["\r\n", "\r", "\u{2028}", "\u{2029}"]

fn lines_ending_in(first: Str, second: Str) -> List<u8> {
  concat([
    "1000/65{first}관5{second}{first}500/40{second}",
    [0xbf, 0xe2],
    "{first}{second}월세 65{second}",
  ])
}

test "any line break acts as LF does, even beside a blank or damaged line" with scenarios {
  with_tool(() => {
    for arguments in ["-r 5", "-r 5 -p", "-r 5 --rank", "-r 5 -p --rank"] {
      expected = run_command(arguments, input: lines_ending_in("\n", "\n"))
      for first in line_endings {
        for second in line_endings {
          expect run_command(arguments, input: lines_ending_in(first, second)) == expected
        }
      }
    }
  })
}

test "any line break ends an entry in the glossary" with scenarios {
  with_tool(() => {
    for ending in line_endings {
      scenarios.write_file("office", "# ours{ending}1R = 원룸{ending}세# = 월세{ending}")
      expect run_command("-r 5 -g office", input: "세65") == CommandResult { stdout: rent_report }
      scenarios.write_file("office", "1R = 원룸{ending}{ending}oops")
      expect run_command("-r 5 -g office").stderr.contains("glossary line 3:")
    }
  })
}

test "a damaged message isn't counted in a shortlist, but its lines are" with scenarios {
  with_tool(() => {
    for arguments in ["-r 5 --rank", "-r 5 --rank -p"] {
      expect run_command(arguments, input: concat([[0xbf, 0xf9], "\n\n\n월세 65"]))
        == CommandResult {
          exit_code: 1,
          stdout: "확인 필요 (4행): 가격 미상\n{rent_report}전체 1건: 적합 0, 확인 필요 1, 제외 0\n",
          stderr: "expand-listing: line 1 isn't UTF-8, so its message was skipped\n",
        }
    }
  })
}

test "input that can't be read gives no shortlist" with scenarios {
  with_tool(() => { expect run_command("-r 5 --rank x") == run_command("-r 5 x") })
}
