// The yard command makes a checkpoint only once its journal is long. So these tests inject their
// faults into a small program that makes one after every change.
import io
import server/scenarios { check_all_or_nothing, check_concurrent, run_command }
import ./journal { Damaged, Images, page_size }
import ./replacements { Replacement, check_one_yard }
import ./store
import ./yard_files { files_in }

// Every page holds the number of changes so far, and each change adds ten pages.
fn pages_after(changes: u8) -> Images {
  Map.of(List.filled_by(10 * Int(changes), id => u32(id)), id => (id, [changes; page_size]))
}

fn act(word: Str) {
  if word == "init" { return store.create("y", pages_after(1)) }

  var opened = store.open(store.find("y"), if word == "show" { :reading } else { :writing })
  changes = opened.read(0)[0]
  for id, image in pages_after(changes) {
    if opened.read(id) != image { fail Damaged { what: "page {id} is of another change" } }
  }

  if word == "show" { return Console.print("{changes}") }

  opened.commit(pages_after(changes + 1))
  opened.checkpoint() catch io.Error(_) {}
}

fn counter() -> u8 {
  [word] = Env.args() else panic("the tests give one word")
  act("{word}") catch e { return io.report(3, "{e}") }
  0
}

fn with_counter(scene: fn()) {
  scenarios.run(counter, autostart: false, () => {
    for word in ["init", "step"] { expect run_command(word).exit_code == 0 }
    scene()
  })
}

test "whatever fails in a checkpoint, every page is of one change" with scenarios {
  with_counter(() => check_all_or_nothing("step", reads: ["show"]))
}

test "what a fault leaves behind doesn't spoil the next checkpoint" with scenarios {
  with_counter(() => {
    is_done = simulate(() => run_command("step")).exit_code == 0
    shown = run_command("show").stdout
    expect shown == "3\n" or (shown == "2\n" and not is_done)

    expect run_command("step").exit_code == 0
    scenarios.power_loss()
    expect run_command("show").stdout == if shown == "3\n" { "4\n" } else { "3\n" }
  })
}

test "a checkpoint doesn't disturb a reader or another writer" with scenarios {
  (first, second) = each(("step", "show"), ("show", "step"), ("step", "step"))
  with_counter(() => check_concurrent(first, second, reads: ["show"]))
}

test "whenever its folder is replaced, a checkpoint is made in one store" with scenarios {
  how = each(Replacement.all)
  with_counter(() => {
    backup = files_in("y")
    expect run_command("step").exit_code == 0
    check_one_yard("step", "", ["show"], backup, how)
  })
}
