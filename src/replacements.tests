// Gives the name of a command's folder to another yard, before each of its file operations in turn.
import file_details
import io
import sim
import server/scenarios { main_host, run_command }
import ./yard_files { Files, files_in, has_yard, put_files }

pub type Replacement = moved_aside | removed | link_repointed

// The command works on the folder y, and `other` is the yard that takes its place. The command has
// to leave that alone, and do to its own just what it does undisturbed, which `reads` show. Only if
// its folder is removed may it stop instead, with exit code 3.
//
// Opening the folder takes `opening` file operations. Until then the command has no yard of its
// own.
pub fn check_one_yard(
  command: Str,
  input: Str,
  reads: [Text],
  other: Files,
  how: Replacement,
  opening: Int = 1,
) {
  own: Files? = if has_yard("y") { files_in("y") } else { none }
  undisturbed = run_command(command, input: input.bytes)
  shown = reads.map(words => run_command(words))
  expect undisturbed.exit_code == 0

  var operation = opening + 1
  loop {
    set_up(own, other, how)
    (result, replaced) = sim.pause_at_file_operation(
      operation,
      1m,
      () => run_command(command, input: input.bytes),
      _ => replace_folder(how),
    )

    if replaced is none { break }

    expect files_in(if how is :link_repointed { "other" } else { "y" }) == other
    if how is :removed {
      expect result.exit_code == 3
        or (result.exit_code == 0 and result.stdout == undisturbed.stdout)
    } else {
      expect result == undisturbed
      main_host().run_function(() => {
        io.remove_tree("y")
        io.rename("own", "y")
      })

      expect reads.map(words => run_command(words)) == shown
    }

    operation += 1
  }

  expect operation > opening + 5
}

// `own` is none for a command that starts with an empty folder.
fn set_up(own: Files?, other: Files, how: Replacement) {
  main_host().run_function(() => {
    io.remove_tree("y")
    io.remove_tree("own")
    io.remove_tree("other")
    if how is :link_repointed {
      io.make_folders("own")
      file_details.make_symlink("own", "y")
    } else {
      io.make_folders("y")
    }
  })

  if own is some(files) {
    put_files(if how is :link_repointed { "own" } else { "y" }, files)
  }

  put_files("other", other)
}

fn replace_folder(how: Replacement) {
  main_host().run_function(() => {
    if how is :moved_aside { io.rename("y", "own") } else { io.remove_tree("y") }
    if how is :link_repointed {
      file_details.make_symlink("other", "y")
    } else {
      io.rename("other", "y")
    }
  })
}
