// The example from README.md, for other tests to start from.
import ./jobs { Job, Name, Side }
import ./lengths { Length }
import ./surveys { Sheet, Spot }

pub const job_text: Str = embed "../example/job.json"
pub const readings_text: Str = embed "../example/readings.csv"

pub fn job() -> Job {
  jobs.parse(job_text) catch e { panic("the example is invalid: {e}") }
}

pub fn job_with_sizes(depths: List<Length>) -> Job {
  Job { ..job(), brackets: jobs.Brackets { depths, left_wire: "A", right_wire: "B" } }
}

pub fn spot(floor: Name, wire: Str, side: Side) -> Spot {
  found = job().wires.filter(candidate => candidate.name == wire)
  Spot { floor, wire: found[0], side }
}

// A shaft whose walls are plumb: 1800 mm wide from x = -150, and 1800 mm deep from y = -100.
pub fn plumb_sheet() -> Sheet {
  var sheet: Sheet = Map()
  for floor in job().floors {
    sheet[spot(floor, "A", :left)] = 150
    sheet[spot(floor, "B", :right)] = 150
    for wire in ["A", "B"] {
      sheet[spot(floor, wire, :front)] = 100
      sheet[spot(floor, wire, :back)] = 1700
    }
  }

  sheet
}
