// Gives commands to the real main on a simulated machine, as a clerk would. Unless a test names
// another folder, its yard is in y.
import server/scenarios { CommandResult, run_command }
import ./main as program
import ./yard_files { Files, files_in }

pub fn with_no_yard(scene: fn()) { scenarios.run(program.main, autostart: false, scene) }

pub fn with_empty_yard(scene: fn()) {
  with_no_yard(() => {
    expect output("init") == ""
    scene()
  })
}

// Track IN has cars A to E. Train Q is empty.
pub fn with_yard(scene: fn()) {
  with_no_yard(() => {
    new_yard("y", "# name kg cm\nA 10 1\nB 20 2 backward\n\nC 30 3\nD 40 4\nE 50 5\n")
    scene()
  })
}

// Makes a yard with the manifest's cars on track IN, and an empty train Q.
pub fn new_yard(folder: Str, manifest: Str) {
  expect output("init", folder: folder) == ""
  make("track IN", folder: folder)
  make("train Q --max-weight 120 --max-length 100", folder: folder)
  make("arrive IN", manifest, folder)
}

// Makes a yard z with the lines and cars that `with_yard` gives y, but with other weights.
pub fn other_yard() -> Files {
  new_yard("z", "A 1 1\nB 2 2 backward\nC 3 3\nD 4 4\nE 5 5\n")
  files_in("z")
}

// Enough cars to fill the journal, so that a checkpoint follows their arrival.
pub fn long_manifest(kg: Int = 1) -> Text {
  List.filled_by(12_000, at => "C{at} {kg} 1\n").join("")
}

// Runs a command that has to succeed, and returns what it prints.
pub fn output(command: Str, input: Str = "", folder: Str = "y") -> Text {
  result = run_command("{folder} {command}", input: input.bytes)
  expect result.exit_code == 0 and result.stderr == ""
  result.stdout
}

// Runs a change that has to be made.
pub fn make(command: Str, input: Str = "", folder: Str = "y") {
  expect output(command, input, folder).starts_with("done: ")
}

pub fn stopped(exit_code: Int, message: Str) -> CommandResult {
  CommandResult { exit_code, stderr: "yard: {message}\n" }
}

pub const bad_weight = "KG has to be a whole number of kilograms, from 1 to 10000000 (see --help)"

// A line's cars, with a quote after each one that faces backward.
pub fn consist(line: Str) -> Text {
  output("list {line}")
    .lines()
    .map(row => {
      words = row.words().list()
      if words[4] == "backward" { "{words[1]}'" } else { "{words[1]}" }
    })
    .join(" ")
}

// Gives IN a tree of several pages, puts cars in Q, and bills some for a sort to Q and OUT.
pub fn fill_yard() {
  make("arrive IN", List.filled_by(40, at => "C{at} 1 1\n").join(""))
  make("move C3 C22 Q")
  make("run", "track OUT\nbill B CHI\nbill D CHI\nbill E CHI\nbill C0 KC\n")
}

// Questions that show all of a yard after `fill_yard`.
pub const reads: List<Text> = [
  "y lines", "y list IN", "y list Q", "y list OUT", "y where C20", "y check",
]

// Each kind of change to a yard after `fill_yard`, with its input.
pub table Write | command: Str | input: Str = "" {
  cut           | "y cut C30 Q --head"
  couple        | "y couple Q IN --behind B --turn"
  move          | "y move C5 C20 IN --behind C25"
  reverse       | "y reverse Q"
  turn          | "y turn B C33"
  bill          | "y bill C30 CHI"
  weigh         | "y weigh C10 70"
  sort          | "y sort IN CHI=Q,OUT KC=Q"
  depart        | "y depart Q"
  arrive        | "y arrive Q" | "F 1 1\nG 2 2\n"
  track         | "y track X"
  plan          | "y run"      | "cut C21 IN\n"
}
