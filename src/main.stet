// yard FOLDER COMMAND
//
// Runs the command on the yard in FOLDER, and prints the answer.
import cli
import io
import system
import ./commands { Action, Command, Question }
import ./failures { Stop, explained }
import ./input { Step, read_manifest, read_plan }
import ./reports
import ./store { FolderError }
import ./yard { Change, Yard }

// A path can come to name another yard at any time. So it's only used to open the folder, and each
// file is reached through that.
claim never uses files except [
  io.Folder.open_to_edit,
  io.Folder.open_or_create,
  io.Folder.exists,
  io.Folder.stat,
  io.Folder.lock,
  io.Folder.sync,
  io.Folder.read,
  io.Folder.save,
  io.Folder.open,
  io.Folder.open_to_write,
  io.Folder.open_appender,
  io.File.lock,
  io.File.unlock,
  io.File.size,
  io.File.read_at,
  io.File.read_exact,
  io.File.write_at,
  io.File.resize,
  io.File.sync,
  io.File.close,
  io.Appender.add,
  io.Appender.sync,
  io.Appender.cut_to,
  system.Disk.close,
]

// Keeps a freight yard's trains and tracks in a folder. A line is a train or a track.
data Options { folder: cli.File, command: Command }

Options is cli.Cli { folder as "FOLDER", command as "COMMAND" }

pub fn main() -> u8 {
  commands.refuse_repeats(Env.args().map(word => word[..])) catch repeated {
    return cli.report(cli.invalid("yard", system.unquoted_line(repeated.message)))
  }

  options = cli.read<Options>("yard") catch e { return cli.report(e) }
  explained(() => run(options.folder.path(), options.command.action())) catch stop {
    return io.report(stop.exit.code, "yard: {system.unquoted_line(stop.message)}")
  }

  0
}

fn run(path: Path, action: Action) {
  match action {
    :init => yard.create(path)
    :arrival(line) => {
      (folder, manifest) = folder_and_input(path, read_manifest)
      make_change(folder, :arrive(line, manifest))
    }
    :plan => {
      (folder, plan) = folder_and_input(path, read_plan)
      run_plan(folder, plan)
    }
    :change(change) => make_change(store.find(path), change)
    :question(question) => answer(store.find(path), question)
  }
}

// Input can be slow to come, and is meant for the yard that was there when the command began. If
// there was none, a mistake in the input is reported first, and its writer may yet run `init`.
fn folder_and_input<T: Owned>(path: Path, read_input: fn() -> T fails Stop) -> (io.Folder, T) {
  folder = store.find(path) catch FolderError(_) {
    input = read_input()
    return (store.find(path), input)
  }

  (folder, read_input())
}

// The yard is closed before the answer is printed, so that a slow reader holds nobody up.
fn answer(take folder: io.Folder, question: Question) {
  text = {
    var engine = yard.open(folder, :reading)
    reports.answer(edit engine, question)
  }

  io.write_stdout(text) catch e { fail failures.lost_answer(e) }
}

// The yard is closed first here too, since a sort's report can be long.
fn make_change(take folder: io.Folder, change: Change) {
  claim before io.write_stdout(_) { apply returned _ }

  report = {
    var engine = yard.open(folder, :writing)
    text = apply(edit engine, change)
    checkpoint_or_warn(edit engine)
    text
  }

  print_report(report)
}

// Each step is a change of its own, so those before one that fails stay made.
fn run_plan(take folder: io.Folder, plan: [Step]) {
  claim before io.write_stdout(_) { last apply returned _ }

  var engine = yard.open(folder, :writing)
  for step in plan {
    explained(() => print_report(apply(edit engine, step.change))) catch stop {
      fail stop.in_row(step.row)
    }
  }

  checkpoint_or_warn(edit engine)
}

// The changes are safe in the journal, so the command has succeeded even if this fails.
fn checkpoint_or_warn(edit engine: Yard) {
  explained(() => engine.checkpoint_if_due()) catch stop {
    io.print_error("yard: the journal couldn't be emptied, but nothing is lost: {stop.message}")
  }
}

// Returns the change's report.
fn apply(edit engine: Yard, change: Change) -> Text {
  // Nothing is reported as done until the engine has made it durable.
  claim if succeeds { Yard.apply returned _ }

  // A change that failed may have been made, and a second `reverse` would undo it.
  claim Yard.apply.calls.size <= 1

  engine.checkpoint_if_due()
  done = engine.apply(change) catch io.Error(e) { fail failures.change_in_doubt(e) }
  "{reports.switch_list(done.switch_list)}done: {reports.counted(done.pages, "page")} written\n"
}

fn print_report(report: Str) {
  io.write_stdout(report) catch e { fail failures.lost_report(e) }
}
