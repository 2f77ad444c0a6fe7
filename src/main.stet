// yard FOLDER COMMAND
//
// Reads the command and its input, runs it on the yard in FOLDER, and prints the answer.
import cli
import io
import streams
import system
import ./cars { Car }
import ./commands { Command }
import ./journal { Damaged }
import ./lines { OverLimit }
import ./pager
import ./reports
import ./store { FolderError }
import ./yard { Change, Refusal, Yard }

// A path can come to name another yard at any time. So it's only used to open the folder, and each
// file is reached through that.
claim never uses files except [
  io.Folder.open_to_edit,
  io.Folder.open_or_create,
  io.Folder.exists,
  io.Folder.stat,
  io.Folder.lock,
  io.Folder.sync,
  io.Folder.read,
  io.Folder.save,
  io.Folder.open,
  io.Folder.open_to_write,
  io.Folder.open_appender,
  io.File.lock,
  io.File.unlock,
  io.File.size,
  io.File.read_at,
  io.File.read_exact,
  io.File.write_at,
  io.File.resize,
  io.File.sync,
  io.File.close,
  io.Appender.add,
  io.Appender.sync,
  io.Appender.cut_to,
  system.Disk.close,
]

// Keeps a freight yard's trains and tracks in a folder. A line is a train or a track.
data Options { folder: cli.File, command: Command }

Options is cli.Cli { folder as "FOLDER", command as "COMMAND" }

table Exit    | code: u8 {
  refused     | 1
  bad_input   | 2
  bad_storage | 3
  lost_output | 4
}

const byte_order_mark = "\u{feff}"

data Stop { exit: Exit, message: Text }

data Step { row: Int, change: Change }

fn main() -> u8 {
  if commands.repeated_option(Env.args().map(word => word[..])) is some(name) {
    return cli.report(cli.invalid("yard", "{system.unquoted_line(name)} was given twice"))
  }

  options = cli.read<Options>("yard") catch e { return cli.report(e) }
  explained(() => run(options.folder.path(), options.command)) catch stop {
    return io.report(stop.exit.code, "yard: {system.unquoted_line(stop.message)}")
  }

  0
}

fn run(path: Path, command: Command) {
  match command {
    :init => yard.create(path)
    :arrive(line) => {
      (folder, manifest) = folder_and_input(path, read_manifest)
      make_change(folder, :arrive(line, manifest))
    }
    :run => {
      (folder, plan) = folder_and_input(path, read_plan)
      run_plan(folder, plan)
    }
    :locate(car) => answer(path, (edit engine) => reports.location(edit engine, car))
    :ahead(car, nearest) => {
      answer(path, (edit engine) => reports.cars_ahead(edit engine, car, nearest.count))
    }
    :list(line, range) => answer(path, (edit engine) => reports.car_list(edit engine, line, range))
    :tally(line) => answer(path, (edit engine) => reports.tally(edit engine, line))
    :sort(line, routes, options) if options.dry_run => {
      order = options.order(line, routes)
      answer(path, (edit engine) => reports.switch_list(engine.switch_list(order)))
    }
    :lines => answer(path, reports.line_list)
    :check => answer(path, reports.audit)
    else =>
      make_change(store.find(path), command.change() else panic("every other command is a change"))
  }
}

// Input can be slow to come, and is meant for the yard that was there when the command began. If
// there was none, a mistake in the input is reported first, and its writer may yet run `init`.
fn folder_and_input<T: Owned>(path: Path, read_input: fn() -> T fails Stop) -> (io.Folder, T) {
  folder = store.find(path) catch FolderError(_) {
    input = read_input()
    return (store.find(path), input)
  }

  (folder, read_input())
}

// The yard is closed before the answer is printed, so that a slow reader holds nobody up.
fn answer<E>(path: Path, question: fn(edit Yard) -> Text fails E) {
  text = {
    var engine = yard.open(store.find(path), :reading)
    question(edit engine)
  }

  print(text, "the answer")
}

// The yard is closed first here too, since a sort's report can be long.
fn make_change(take folder: io.Folder, change: Change) {
  claim before print(_, _) { apply returned _ }

  report = {
    var engine = yard.open(folder, :writing)
    text = apply(edit engine, change)
    tidy_up(edit engine)
    text
  }

  print_report(report)
}

// Each step is a change of its own, so those before one that fails stay made.
fn run_plan(take folder: io.Folder, plan: [Step]) {
  claim before print(_, _) { last apply returned _ }

  var engine = yard.open(folder, :writing)
  for step in plan {
    explained(() => print_report(apply(edit engine, step.change))) catch stop {
      fail Stop { ..stop, message: "row {step.row}: {stop.message}" }
    }
  }

  tidy_up(edit engine)
}

// The changes are safe in the journal, so the command has succeeded even if this fails.
fn tidy_up(edit engine: Yard) {
  explained(() => engine.checkpoint_if_due()) catch stop {
    io.print_error("yard: the journal couldn't be emptied, but nothing is lost: {stop.message}")
  }
}

// Returns the change's report.
fn apply(edit engine: Yard, change: Change) -> Text {
  // Nothing is reported as done until the engine has made it durable.
  claim if succeeds { Yard.apply returned _ }

  // A change that failed may have been made, and a second `reverse` would undo it.
  claim Yard.apply.calls.size <= 1

  engine.checkpoint_if_due()
  done = engine.apply(change) catch io.Error(e) {
    fail Stop {
      exit: :bad_storage,
      message: "{e.unquoted()}, so the change may not have been made",
    }
  }

  "{reports.switch_list(done.switch_list)}done: {reports.counted(done.pages, "page")} written\n"
}

fn print_report(report: Str) { print(report, "the change was made, but its report") }

fn print(text: Str, what: Str) {
  io.write_stdout(text) catch e {
    fail Stop { exit: :lost_output, message: "{what} was lost: {e.unquoted()}" }
  }
}

fn read_manifest() -> List<Car> {
  var manifest = List<Car>()
  each_row((number, row) => {
    manifest.push(cars.parse_row(row) catch problem { fail bad_row(number, "{problem.message}") })
  })

  if manifest.is_empty() {
    fail Stop { exit: :bad_input, message: "the input has no cars" }
  }

  manifest
}

// The whole plan is read before the yard is opened, so a typing mistake changes nothing.
fn read_plan() -> List<Step> {
  var plan = List<Step>()
  each_row((number, row) => {
    change = commands.parse_step(row) catch bad { fail bad_row(number, bad.message) }
    plan.push(Step { row: number, change })
  })

  plan
}

// Passes on each row of standard input with its number, but for blank ones and comments.
fn each_row(handle: fn(Int, [u8]) fails Stop) {
  var input = streams.LineReader.new(system.no_limit)
  while next_line(edit input) {
    line = input.line_with_ending()
    row = if input.number == 1 { line.strip_prefix(byte_order_mark) else line } else { line }
    if not (row.is_empty() or row.ends_with("\n")) {
      fail bad_row(input.number, "it has no newline and may be cut off")
    }

    words = row.trim()
    if not (words.is_empty() or words.starts_with("#")) { handle(input.number, words) }
  }
}

fn next_line(edit input: streams.LineReader) -> Bool {
  input.next(() => io.read_stdin_chunk()) catch failure {
    match failure {
      io.Error(e) => fail Stop { exit: :bad_input, message: e.unquoted() }
      streams.LineTooLong(_) => panic("a row has no limit")
    }
  }
}

fn bad_row(number: Int, message: Str) -> Stop {
  Stop { exit: :bad_input, message: "row {number}: {message}" }
}

// Gives each way that the work can fail its exit code and its message.
fn explained(
  work: fn() fails Stop | Refusal | OverLimit | FolderError | Damaged | pager.Full | io.Error,
) {
  work() catch failure {
    fail match failure {
      Stop(stop) => stop
      Refusal(refusal) => Stop { exit: :refused, message: refusal.message() }
      OverLimit(over) => Stop { exit: :refused, message: over.message() }
      FolderError(problem) => Stop { exit: :refused, message: "{problem.message}" }
      Damaged(damage) => Stop { exit: :bad_storage, message: "the yard is damaged: {damage.what}" }
      pager.Full(_) => Stop { exit: :bad_storage, message: "the yard has no page numbers left" }
      io.Error(e) => Stop { exit: :bad_storage, message: e.unquoted() }
    }
  }
}
