import ./src/samples { salkantay_json }

// Returns why the example is refused once `from` has been changed to `to`.
fn refusal(from: Str, to: Str) -> Text {
  expect salkantay_json.contains(from)
  _ = read(salkantay_json.replace(from, to)) catch e { return "{e}" }
  "accepted"
}

test "the example is read exactly" {
  example = read(salkantay_json)
  expect example.days.map(day => day.animals_allowed) == [true, true, true, false, false, false]
  expect example.equipment[1]
    == Equipment { name: "client tent", kg: 4.5, per: :client, shared_by: 2 }
  expect example.crew_food == Ration { kg_per_day: 1.1, cost_per_day: 7 }
}

test "a mistake is refused, with its place" {
  expect refusal(`"resupply"`, `"resuply"`)
    == `"days[3]": line 9: resuply isn't allowed here. Did you mean resupply?`
  expect refusal(`"kg": 7`, `"kg": -7`) == `"equipment[0].kg": must be 0 to 1000`
  expect refusal(`"kg": 7`, `"kg": 7.0001`)
    == `"equipment[0].kg": must have at most 3 digits after the point`
  expect refusal(`"limit_kg": 25`, `"limit_kg": 0`) == `"porters.limit_kg": must be 0.001 to 1000`
  expect refusal(`"available": 40`, `"available": 40.5`)
    == `"porters.available": must be a whole number`
  expect refusal(`"shared_by": 2`, `"shared_by": 0`)
    == `"equipment[1].shared_by": must be 1 to 1000`
  expect refusal(`"smallest": 2`, `"smallest": 13`) == `"group": smallest is above largest`
  expect refusal(`"margin_percent": 20`, `"margin_percent": 90`)
    == `"terms": the margin and the commission must add up to less than 100 percent`
  expect refusal(`"per": "crew"`, `"per": "client"`)
    == `"equipment": must have the crew's shelter, as an item per crew (of 0 kg if they sleep indoors)`
}

test "a walk home is a whole number of days, from 0 to 1,000" {
  day = `"name": "Soraypampa"`
  expect refusal(day, day + `, "days_home": ` + each("0", "1000")) == "accepted"
  expect refusal(day, day + `, "days_home": ` + each("-1", "1001"))
    == `"days[0].days_home": must be 0 to 1000`
  expect refusal(day, day + `, "days_home": 1.5`) == `"days[0].days_home": must be a whole number`
}

test "round_to is an amount from 0.01 to 1,000,000" {
  margin = `"margin_percent": 20`
  field = margin + `, "round_to": `
  expect refusal(margin, field + each("0.01", "25", "1000000")) == "accepted"
  expect refusal(margin, field + each("0", "-5", "1000000.01"))
    == `"terms.round_to": must be 0.01 to 1000000`
  expect refusal(margin, field + "0.005")
    == `"terms.round_to": must have at most 2 digits after the point`
  expect refusal(margin, field + each("null", "true", `"ten"`)).starts_with(`"terms.round_to": `)
}

test "a damaged file is read or refused, and never crashes" (position: u16, new_byte: u8?) {
  var source = copy salkantay_json.bytes
  at = Int(position) % source.size
  if new_byte is some(byte) { source[at] = byte } else { source.truncate(at) }
  _ = read(source) catch _ { return }
}
