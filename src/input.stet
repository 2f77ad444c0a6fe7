// Reads the rows on standard input: a manifest of cars, or a plan of changes.
import io
import streams
import system
import ./cars { Car }
import ./commands
import ./failures { Stop, mistake }
import ./yard { Change }

const byte_order_mark = "\u{feff}"

pub data Step { row: Int, change: Change }

pub fn read_manifest() -> List<Car> {
  var manifest = List<Car>()
  each_row((number, row) => {
    manifest.push(cars.parse_row(row) catch problem { fail bad_row(number, "{problem.message}") })
  })

  if manifest.is_empty() { fail mistake("the input has no cars") }

  manifest
}

// The whole plan is read before the yard is opened, so a typing mistake changes nothing.
pub fn read_plan() -> List<Step> {
  var plan = List<Step>()
  each_row((number, row) => {
    change = commands.parse_step(row) catch bad { fail bad_row(number, bad.message) }
    plan.push(Step { row: number, change })
  })

  plan
}

// Passes on each row of standard input with its number, but for blank ones and comments.
fn each_row(handle: fn(Int, [u8]) fails Stop) {
  var input = streams.LineReader.new(system.no_limit)
  while next_line(edit input) {
    line = input.line_with_ending()
    row = if input.number == 1 { line.strip_prefix(byte_order_mark) else line } else { line }
    if not (row.is_empty() or row.ends_with("\n")) {
      fail bad_row(input.number, "it has no newline and may be cut off")
    }

    words = row.trim()
    if not (words.is_empty() or words.starts_with("#")) { handle(input.number, words) }
  }
}

fn next_line(edit input: streams.LineReader) -> Bool {
  input.next(() => io.read_stdin_chunk()) catch failure {
    match failure {
      io.Error(e) => fail mistake(e.unquoted())
      streams.LineTooLong(_) => panic("a row has no limit")
    }
  }
}

fn bad_row(number: Int, message: Str) -> Stop { mistake(message).in_row(number) }
