// These tests run the real main on a simulated machine.
import server/scenarios { CommandResult, run_command }
import ./samples { salkantay_json }

fn with_tool(scene: fn()) {
  scenarios.run(main, autostart: false, files: [("salkantay.json", salkantay_json)], scene)
}

test "a trek is read from a file or from standard input" with scenarios {
  with_tool(() => {
    expected = CommandResult { stdout: "Salkantay and the Inca Trail, 6 days\n" }
    expect run_command("salkantay.json") == expected
    expect run_command("", input: salkantay_json) == expected
  })
}

test "input that can't be used exits with 2" with scenarios {
  with_tool(() => {
    expect run_command("x")
      == CommandResult { exit_code: 2, stderr: "trek-price: \"x\": no such file or folder\n" }
    expect run_command("", input: salkantay_json.replace(`"kg": 7`, `"kg": -7`)) == CommandResult {
      exit_code: 2,
      stderr: "trek-price: \"equipment[0].kg\": must be 0 to 1000\n",
    }
  })
}
