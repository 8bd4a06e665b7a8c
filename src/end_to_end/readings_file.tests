// What a readings file may look like, and what gets it refused.
import server/scenarios
import ../main { example_result, run_on, with_example }
import ../samples
import ./inputs { Files, example }

test "a blank row doesn't stop a survey from being judged" with scenarios {
  with_example(() => {
    expect run_on(Files { ..example(), readings: samples.readings_text + " \n" }) == example_result
    expect run_on(example().edited("\n2,", "\n,,\n2,")) == example_result
    expect run_on(Files { ..example(), readings: ",,,,,,\n" + samples.readings_text })
      == example_result
  })
}

test "a no-break or a wide space around a cell is ignored, like any other" with scenarios {
  with_example(() => {
    expect run_on(example().edited("1696.5", "1696.5\u{a0}")) == example_result
    expect run_on(example().edited("G,", "G\u{3000},")) == example_result
    expect run_on(example().edited("1696.5", "\u{a0}")).stdout
      .starts_with("INCOMPLETE: 1 reading is missing")
  })
}
