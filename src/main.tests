// These tests run the real main on a simulated machine.
import server/scenarios { CommandResult, run_command }

const rent_report = "월세 650,000원\n  조건: 보증금 미상, 월세 650,000원\n  관리비: 미상\n\n"

fn with_tool(scene: fn()) {
  scenarios.run(main, autostart: false, files: [("in", "월세 65\n")], scene)
}

test "a file or standard input" with scenarios {
  with_tool(() => {
    expect run_command("in") == CommandResult { stdout: rent_report }
    expect run_command("", input: "월세 65") == CommandResult { stdout: rent_report }
    expect run_command("x")
      == CommandResult { exit_code: 2, stderr: "expand-listing: \"x\": no such file or folder\n" }
  })
}

test "a line that isn't UTF-8 is reported, and the rest are expanded" with scenarios {
  with_tool(() => {
    expect run_command("", input: concat([[0xbf, 0xf9], "\n월세 65\n"])) == CommandResult {
      exit_code: 1,
      stdout: rent_report,
      stderr: "expand-listing: line 1 isn't UTF-8, so it was skipped\n",
    }
  })
}
