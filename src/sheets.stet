// The readings file: a CSV with a row for each floor, and a column for each wire and wall.
//
// What's absent is left for `surveys.collate` to find. What's there but can't be understood is
// refused, since skipping it could drop the one reading that's too tight.
import csv
import ./jobs { Job, Name, Side, Wire }
import ./lengths { PositiveLength }
import ./surveys { Sheet, Spot }

pub data Error { line: Int, problem: Problem }

pub type Problem =
  | not_csv(csv.ErrorKind)
  | no_floor_column
  | unknown_column(heading: Text, known: List<Text>)
  | unknown_floor(Text)
  | repeated_floor(Text)
  | bad_distance(heading: Text, cell: Text)

Error is Shown {
  fn text(self) -> Text { "line {@line}: {@problem.message()}" }
}

data Column { wire: Wire, side: Side }

pub fn parse(job: Job, text: Str) -> Sheet fails Error {
  read_rows(job, text) catch csv.ParseError(e) {
    fail Error { line: e.line, problem: :not_csv(e.kind) }
  }
}

fn read_rows(job: Job, text: Str) -> Sheet {
  var reader = csv.named_reader(text, ',')
  reader.rename_columns(heading => heading.trim())
  columns = read_header(job, reader.names, reader.line)

  floors = Set.of(job.floors)
  var sheet: Sheet = Map(), seen = Set<Text>()
  while reader.next() {
    if reader.row.all(cell => cell.is_blank()) { continue }

    line = reader.line
    name = reader.row[0].trim()
    if not floors.has(name) { fail Error { line, problem: :unknown_floor(name) } }
    if not seen.add(name) { fail Error { line, problem: :repeated_floor(name) } }

    floor = Name.of(name) else panic("the job has a floor with this name")
    for index, column in columns {
      cell = reader.row[index + 1].trim()
      if cell.is_empty() { continue }

      sheet[Spot { floor, wire: column.wire, side: column.side }] = read_distance(cell)
        else fail Error { line, problem: :bad_distance(column.heading(), cell) }
    }
  }

  sheet
}

// Returns the columns that follow the floor's.
fn read_header(job: Job, headings: [Text], line: Int) -> List<Column> {
  if headings.first() != "floor" { fail Error { line, problem: :no_floor_column } }

  columns = job.wires.flat_map(wire => wire.walls.map(side => Column { wire, side }))
  known = Map.of(columns, column => (column.heading(), column))
  headings[1..].map(heading => {
    known.get(heading) else fail Error { line, problem: :unknown_column(heading, known.keys()) }
  })
}

fn Column.heading(self) -> Text { "{@wire.name} {@side.name}" }

// Zero is refused. It's often written for "not measured", and a wire that touches a wall isn't
// plumb.
fn read_distance(cell: Str) -> PositiveLength? { PositiveLength.of(try lengths.Mm.read(cell)) }

fn Problem.message(self) -> Text {
  match self {
    :not_csv(kind) => "{kind.message()}"
    :no_floor_column => `the first column has to be headed "floor"`
    :unknown_column(heading, known) =>
      "the job has no column \"{heading}\", only {known.join(", ")}"
    :unknown_floor(name) => "the job has no floor \"{name}\""
    :repeated_floor(name) => "floor {name} already has a row"
    :bad_distance(heading, cell) => "{heading} is \"{cell}\", but has to be 0.1 to 1000000 mm in steps of 0.1, or empty if it wasn't measured"
  }
}
