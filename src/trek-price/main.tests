// These tests run the real main on a simulated machine.
import server/scenarios { CommandResult, run_command }
import ../samples { salkantay_json }

const salkantay_prices: Str = embed "../../examples/salkantay.prices.txt"
const salkantay_for_six: Str = embed "../../examples/salkantay.6-clients.txt"
const choquequirao_json: Str = embed "../../examples/choquequirao.json"
const choquequirao_for_six: Str = embed "../../examples/choquequirao.6-clients.txt"

fn with_tool(scene: fn()) {
  scenarios.run(main, autostart: false, files: [("salkantay.json", salkantay_json)], scene)
}

test "a price list is printed, from a file or from standard input" with scenarios {
  with_tool(() => {
    expected = CommandResult { stdout: salkantay_prices }
    expect run_command("salkantay.json") == expected
    expect run_command("", input: salkantay_json) == expected
  })
}

test "input that can't be used exits with 2" with scenarios {
  with_tool(() => {
    expect run_command("x")
      == CommandResult { exit_code: 2, stderr: "trek-price: \"x\": no such file or folder\n" }
    expect run_command("", input: salkantay_json.replace(`"kg": 7`, `"kg": -7`)) == CommandResult {
      exit_code: 2,
      stderr: "trek-price: \"equipment[0].kg\": must be 0 to 1000\n",
    }
  })
}

test "a bad walk home is named, and exits with 2" with scenarios {
  (days, problem) = each(
    ("-1", "must be 0 to 1000"),
    ("1.5", "must be a whole number"),
    ("1001", "must be 0 to 1000"),
  )
  input = salkantay_json.replace(`"resupply": true`, `"days_home": ` + days)
  with_tool(() => {
    expect run_command("", input: input)
      == CommandResult { exit_code: 2, stderr: "trek-price: \"days[3].days_home\": {problem}\n" }
  })
}

test "a size that can't be carried has no price, and exits with 1" with scenarios {
  input = salkantay_json.replace(`"available": 40`, `"available": 16`)
  listing = salkantay_prices.lines().first_items(13).join("\n")
  rest = """
         12        -        -           -           -         -    no price

    12 clients: impossible load on day 4 (Dead Woman's Pass): no way was found to carry it with the porters and animals available
    """

  with_tool(() => {
    expect run_command("", input: input)
      == CommandResult { exit_code: 1, stdout: "{listing}\n{rest}\n" }
  })
}

test "--clients shows one group's days and costs, or why it has no price" with scenarios {
  with_tool(() => {
    expect run_command("salkantay.json --clients 6") == CommandResult { stdout: salkantay_for_six }
    expect run_command("--clients 6", input: salkantay_json.replace(`"kg": 18`, `"kg": 26`))
      == CommandResult {
        exit_code: 1,
        stderr: "trek-price: impossible load on day 4 (Dead Woman's Pass): one kitchen weighs more than anyone there can carry\n",
      }

    expect run_command("salkantay.json --clients 0") == CommandResult {
      exit_code: 2,
      stderr: "trek-price: --clients must be 1 to 1000 (see --help)\n",
    }
  })
}

test "the example with a crew change and walks home has its breakdown" with scenarios {
  expect choquequirao_for_six.lines().last() == "Note: the costs include 830.00 for walks home"
  with_tool(() => {
    expect run_command("--clients 6", input: choquequirao_json)
      == CommandResult { stdout: choquequirao_for_six }
  })
}

test "a mark on a leg's first day changes nothing that's printed" with scenarios {
  mark = `, "crew_change": true`
  input = salkantay_json
    .replace(`"Soraypampa"`, `"Soraypampa"` + mark)
    .replace(`"resupply": true`, `"resupply": true` + mark)
  expect trek.read(input).days.map(day => day.crew_change)
    == [true, false, false, true, false, false]
  with_tool(() => {
    expect run_command("", input: input) == CommandResult { stdout: salkantay_prices }
    expect run_command("--clients 6", input: input) == CommandResult { stdout: salkantay_for_six }
  })
}
