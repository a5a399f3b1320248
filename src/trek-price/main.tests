// These tests run the real main on a simulated machine.
import server/scenarios { CommandResult, run_command }
import ../samples { salkantay_json }

const salkantay_prices: Str = embed "../../examples/salkantay.prices.txt"
const salkantay_for_six: Str = embed "../../examples/salkantay.6-clients.txt"
const choquequirao_json: Str = embed "../../examples/choquequirao.json"
const choquequirao_for_six: Str = embed "../../examples/choquequirao.6-clients.txt"

fn with_tool(scene: fn()) {
  scenarios.run(main, autostart: false, files: [("salkantay.json", salkantay_json)], scene)
}

test "a price list is printed, from a file or from standard input" with scenarios {
  with_tool(() => {
    expected = CommandResult { stdout: salkantay_prices }
    expect run_command("salkantay.json") == expected
    expect run_command("", input: salkantay_json) == expected
  })
}

test "input that can't be used exits with 2" with scenarios {
  with_tool(() => {
    expect run_command("x")
      == CommandResult { exit_code: 2, stderr: "trek-price: \"x\": no such file or folder\n" }
    expect run_command("", input: salkantay_json.replace(`"kg": 7`, `"kg": -7`)) == CommandResult {
      exit_code: 2,
      stderr: "trek-price: \"equipment[0].kg\": must be 0 to 1000\n",
    }
  })
}

test "a bad walk home is named, and exits with 2" with scenarios {
  (days, problem) = each(
    ("-1", "must be 0 to 1000"),
    ("1.5", "must be a whole number"),
    ("1001", "must be 0 to 1000"),
  )
  input = salkantay_json.replace(`"resupply": true`, `"days_home": ` + days)
  with_tool(() => {
    expect run_command("", input: input)
      == CommandResult { exit_code: 2, stderr: "trek-price: \"days[3].days_home\": {problem}\n" }
  })
}

test "a size that can't be carried has no price, and exits with 1" with scenarios {
  input = salkantay_json.replace(`"available": 40`, `"available": 16`)
  listing = salkantay_prices.lines().first_items(13).join("\n")
  rest = """
         12        -        -           -           -         -    no price

    12 clients: impossible load on day 4 (Dead Woman's Pass): no way was found to carry it with the porters and animals available
    """

  with_tool(() => {
    expect run_command("", input: input)
      == CommandResult { exit_code: 1, stdout: "{listing}\n{rest}\n" }
  })
}

test "--clients shows one group's days and costs, or why it has no price" with scenarios {
  with_tool(() => {
    expect run_command("salkantay.json --clients 6") == CommandResult { stdout: salkantay_for_six }
    expect run_command("--clients 6", input: salkantay_json.replace(`"kg": 18`, `"kg": 26`))
      == CommandResult {
        exit_code: 1,
        stderr: "trek-price: impossible load on day 4 (Dead Woman's Pass): one kitchen weighs more than anyone there can carry\n",
      }

    expect run_command("salkantay.json --clients 0") == CommandResult {
      exit_code: 2,
      stderr: "trek-price: --clients must be 1 to 1000 (see --help)\n",
    }
  })
}

test "--clients may be outside the trek's group sizes" with scenarios {
  (clients, animals, porters, price) = each((1, 2, 5, "3,104.29"), (20, 10, 25, "825.24"))
  with_tool(() => {
    found = run_command("salkantay.json --clients {clients}")
    expect found.exit_code == 0 and found.stdout.ends_with(" {price}\n")

    // In a day's line, the porters and the animals come before the three weights.
    carriers =
      found.stdout.lines()[3..9].map(day => day.words().list().last_items(5)[..2].join(" "))
    expect carriers == List.filled(3, "0 {animals}") + List.filled(3, "{porters} 0")
  })
}

test "the example with a crew change and walks home has its breakdown" with scenarios {
  expect choquequirao_for_six.lines().last() == "Note: the costs include 830.00 for walks home"
  with_tool(() => {
    expect run_command("--clients 6", input: choquequirao_json)
      == CommandResult { stdout: choquequirao_for_six }
  })
}

test "a mark on a leg's first day changes nothing that's printed" with scenarios {
  mark = `, "crew_change": true`
  input = salkantay_json
    .replace(`"Soraypampa"`, `"Soraypampa"` + mark)
    .replace(`"resupply": true`, `"resupply": true` + mark)
  expect trek.read(input).days.map(day => day.crew_change)
    == [true, false, false, true, false, false]
  with_tool(() => {
    expect run_command("", input: input) == CommandResult { stdout: salkantay_prices }
    expect run_command("--clients 6", input: input) == CommandResult { stdout: salkantay_for_six }
  })
}

test "ignored crew changes add a note to the example's breakdown" with scenarios {
  input = salkantay_json
    .replace(`"resupply": true`, `"resupply": true, "days_home": 3`)
    .replace(`"Wiñay Wayna"`, `"Wiñay Wayna", "crew_change": true`)
  note = "Note: the crew changes were ignored, because following them all gave no cheaper plan"
  with_tool(() => {
    expect run_command("--clients 6", input: input)
      == CommandResult { stdout: "{salkantay_for_six}\n{note}\n" }
  })
}

test "a breakdown ends with the piece that rules out the animals" with scenarios {
  corral = `{ "name": "corral", "kg": 51, "per": "animal", "shared_by": 10 },`
  input = salkantay_json.replace(`"equipment": [`, `"equipment": [` + corral)
  note = "Note: no animals can be used, because one corral weighs more than anyone can carry"
  with_tool(() => {
    found = run_command("--clients 6", input: input)
    expect found.exit_code == 0 and found.stdout.ends_with(" 1,220.98\n\n{note}\n")
  })
}

fn with_round_to(source: Str, amount: Str) -> Text {
  source.replace(`"margin_percent"`, `"round_to": ` + amount + `, "margin_percent"`)
}

test "a rounded price list has a column for the change" with scenarios {
  listing = """
    Salkantay and the Inca Trail, 6 days, in USD

    Clients  Porters  Animals  Total crew  List price  Discount  Rounding  Per person
          2        6        3           9    1,889.65      0.00     +0.35    1,890.00
          3        7        3          10    1,461.20      0.00     -1.20    1,460.00
          4        8        3          11    1,246.97      0.00     +3.03    1,250.00
          5        9        4          12    1,132.58      0.00     -2.58    1,130.00
          6       10        4          13    1,082.62     54.13     +1.51    1,030.00
          7       11        4          14    1,014.29     50.71     -3.58      960.00
          8       12        4          15      986.61     49.33     +2.72      940.00
          9       13        5          18    1,021.99     51.09     -0.90      970.00
         10       14        6          19      987.29     78.98     +1.69      910.00
         11       16        7          21      977.60     78.20     +0.60      900.00
         12       17        7          22      946.49     75.71     -0.78      870.00
    """

  with_tool(() => {
    expect run_command("", input: with_round_to(salkantay_json, "10"))
      == CommandResult { stdout: "{listing}\n" }
  })
}

test "a size with no price has no rounding, and still exits with 1" with scenarios {
  input = with_round_to(salkantay_json, "50").replace(`"available": 40`, `"available": 10`)
  with_tool(() => {
    found = run_command("", input: input)
    lines = found.stdout.lines()
    expect found.exit_code == 1
    expect lines[6].ends_with("+17.42    1,150.00") and lines[7].ends_with("+21.51    1,050.00")
    for clients in 7..=12 {
      expect lines[clients + 1].words().list().join(" ") == "{clients} - - - - - - no price"
    }
  })
}

test "a rounded breakdown has a line for the change, and its totals follow" with scenarios {
  for_six = """
    Agent commission              649.56
    Margin, after any discount    983.44
    Group total                 6,180.00

    List price per person       1,082.62
    Discount                       54.13
    Rounding                       +1.51
    Price per person            1,030.00
    """
  for_seven = """
    Agent commission              709.94
    Margin, after any discount  1,040.06
    Group total                 6,720.00

    List price per person       1,014.29
    Discount                       50.71
    Rounding                       -3.58
    Price per person              960.00
    """

  input = with_round_to(salkantay_json, "10")
  (days_and_costs, _) = salkantay_for_six.cut_text("Agent commission")
  with_tool(() => {
    expect run_command("--clients 6", input: input)
      == CommandResult { stdout: "{days_and_costs}{for_six}\n" }
    expect run_command("--clients 7", input: input).stdout.ends_with("{for_seven}\n")
  })
}

test "a rounded breakdown still ends with the walks home" with scenarios {
  ending = """
    Margin, after any discount  1,214.30
    Group total                 7,500.00

    List price per person       1,309.53
    Discount                       65.47
    Rounding                       +5.94
    Price per person            1,250.00

    Note: the costs include 830.00 for walks home
    """

  with_tool(() => {
    found = run_command("--clients 6", input: with_round_to(choquequirao_json, "25"))
    expect found.exit_code == 0 and found.stdout.ends_with("{ending}\n")
  })
}

test "a bad round_to is named, and exits with 2" with scenarios {
  (amount, problem) = each(
    ("0", "must be 0.01 to 1000000"),
    ("-5", "must be 0.01 to 1000000"),
    ("0.005", "must have at most 2 digits after the point"),
    ("1000000.01", "must be 0.01 to 1000000"),
  )
  with_tool(() => {
    expect run_command("", input: with_round_to(salkantay_json, amount))
      == CommandResult { exit_code: 2, stderr: "trek-price: \"terms.round_to\": {problem}\n" }
  })
}
