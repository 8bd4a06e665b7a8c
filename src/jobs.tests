import ./samples

fn refusal_of(text: Str) -> Text {
  _ = parse(text) catch e { return "{e}" }
  "accepted"
}

// Returns the message with which the example is refused after one edit.
fn refusal(from: Str, to: Str) -> Text { refusal_of(samples.job_text.replace(from, to)) }

// The example's text, with one more field.
fn with_field(name: Str, value: Str) -> Text {
  samples.job_text.replace(`"car"`, "\"{name}\": {value}, \"car\"")
}

test "the example is read" {
  job = parse(samples.job_text)
  expect job.floors == ["G", "1", "2", "3", "4"]
  expect job.wires[1] == Wire { name: "B", x: 1500, y: 0, walls: [:right, :front, :back] }
  expect job.car == Car { width: 1400, depth: 1500 }
  expect job.gaps.on(:front) == 30 and job.gaps.on(:back) == 250
  expect job.shims == ShimLimits { min: 2, max: 25 }
}

test "a job that leaves something unmeasured is refused" {
  expect refusal(`"G", "1", "2", "3", "4"`, "").contains("there are no floors")
  expect refusal(`, "back"]`, "]").contains("no wire measures the back wall")
  expect refusal(`, "front",`, ",").contains("no wire measures the front wall")
  expect refusal(`"left_wire": "A"`, `"left_wire": "B"`).contains("measures the left wall")
  expect refusal(`"right_wire": "B"`, `"right_wire": "C"`).contains("measures the right wall")
  expect refusal(`"left", "front", "back"`, "").contains("has to list a wall")
}

test "names that can't be told apart or printed are refused" {
  expect refusal(`"4"`, `"3"`).contains("two floors have the same name")
  expect refusal(`"name": "B"`, `"name": "A"`).contains("two wires have the same name")
  expect refusal(`["left",`, `["left", "left",`).contains("lists a wall twice")
  expect refusal(`"G"`, each(`""`, `"G "`, `"G\nPASS"`)).contains("can't be empty")
}

test "a name isn't told apart by a space that can't be seen" {
  expect refusal(`"G"`, each("\"1\u{a0}\"", "\"\u{3000}\"")).contains("have spaces around it")
}

test "a requirement that's given twice is refused, so the looser one can't win" {
  expect refusal(`"front": 30`, `"front": 300, "front": 30`) == `"gaps.front": appears twice`
}

test "a requirement that's absent, misspelled or impossible is refused" {
  expect refusal(`, "back": 250`, "") == `"gaps.back": is needed`
  expect refusal(`"max": 25`, `"max": 25, "mxa": 20`).contains("mxa isn't allowed here")
  expect refusal(`"front": 30`, `"front": -30`) == `"gaps.front": must be 0 to 1000000`
  expect refusal(`"front": 30`, `"front": 30.04`).contains("at most 1 digit")
  expect refusal(`"width": 1400`, `"width": 0`)
    == `"car.width": must be more than 0 and at most 1000000`
  expect refusal(`"min": 2`, `"min": 26`) == `"shims": min is above max`
  expect refusal("750", "1501") == "rails.from_car_front is more than the car's depth"
}

test "max_spread is 300 unless the job gives it, and is a length like the others" {
  expect parse(samples.job_text).max_spread == 300
  value = each("0.0", "12.5", "1000000.0")
  expect "{parse(with_field("max_spread", value)).max_spread}" == value

  expect refusal_of(with_field("max_spread", each("-0.1", "1000000.1")))
    == `"max_spread": must be 0 to 1000000`
  expect refusal_of(with_field("max_spread", "5.05")).contains("at most 1 digit")
  expect refusal_of(with_field("max_spread", "null")).starts_with(`"max_spread": `)
  expect refusal(`"car"`, `"max_sperad": 5, "car"`).contains("max_sperad isn't allowed here")
}

fn depths_refusal(list: Str) -> Text { refusal(`"depth": 100`, `"depths": ` + list) }

test "depths has 1 to 20 different lengths, in any order" {
  job = parse(samples.job_text.replace(`"depth": 100`, `"depths": [120, 0, 80.5]`))
  expect job.brackets.sizes() == [120, 0, 80.5]

  twenty = List.filled_by(20, index => "{index}").join(",")
  expect depths_refusal(each("[100]", "[{twenty}]")) == "accepted"
  expect depths_refusal(each("[]", "[{twenty},20]"))
    == `"brackets.depths": has to list 1 to 20 lengths`
  expect depths_refusal("[80, 100, 80.0]") == `"brackets.depths": lists a length twice`
  expect depths_refusal(each("100", "null", "[null]", `["x"]`, "[-1]", "[80.05]", "[1000000.1]"))
    .starts_with(`"brackets.depths`)
}

test "a job has depth or depths, and not both" {
  expect refusal(`"depth": 100,`, each("", `"depth": 100, "depths": [100],`))
    == `"brackets": has to have either depth or depths, and not both`
  expect refusal(`"depth": 100`, `"depth": 100, "depths": null`).starts_with(`"brackets.depths": `)
  expect refusal(`"depth": 100`, `"depth": null, "depths": [1]`).starts_with(`"brackets.depth": `)
}

test "sill_gap may be left out, or else is a length of at least the front gap" {
  expect parse(samples.job_text).sill_gap is none
  (value, gap): (Str, Length) = each(("30", 30), ("45.5", 45.5), ("1000000", 1_000_000))
  expect parse(with_field("sill_gap", value)).sill_gap == gap
}

test "any other sill_gap is refused by name" {
  expect refusal_of(with_field("sill_gap", each("29.9", "0"))) == "sill_gap is less than gaps.front"

  value = each("null", "true", `"x"`, "[45]", "-1", "45.05", "1000000.1")
  expect refusal_of(with_field("sill_gap", value)).starts_with(`"sill_gap": `)
}
