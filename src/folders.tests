// Commands whose folder is made, moved or replaced while they run.
import io
import server/scenarios { run_command }
import ./clerk { make, new_yard, other_yard, output, stopped, with_no_yard, with_yard }
import ./replacements { Replacement, check_one_yard }
import ./yard_files { files_in, put_pages }

test "a command keeps to its yard if a backup is restored while its input comes" with scenarios {
  (command, input) = each(("y arrive IN", "F 1 1\n"), ("y run", "weigh A 11\n"))
  with_yard(() => {
    new_yard("z", "A 7 7\n")
    process = scenarios.start_command(command)
    scenarios.wait(1s)
    scenarios.main_host().run_function(() => {
      io.rename("y", "old")
      io.rename("z", "y")
    })

    process.type_text(input)
    process.close_input()
    expect process.wait_for_exit(1m) == 0
    expect output("list IN") == "1 A 7 7 forward\n"
    expect run_command("old lines").stdout.contains(" 151 kg")
  })
}

test "input that's begun before there's a yard goes to the one that's made meanwhile"
    with scenarios {
  with_no_yard(() => {
    expect run_command("y run", input: "fly\n").exit_code == 2
    expect run_command("y run", input: "track A\n") == stopped(1, "there's no yard in that folder")

    process = scenarios.start_command("y run")
    scenarios.wait(1s)
    expect output("init") == ""
    process.type_text("track A\n")
    process.close_input()
    expect process.wait_for_exit(1m) == 0
    expect output("lines") == "track A: 0 cars, 0 kg, 0 cm\n"
  })
}

test "whenever its folder is replaced, a command works on one yard" with scenarios {
  set_time_limit(300s)
  how = each(Replacement.all)
  (command, input) = each(
    ("y weigh A 7", ""),
    ("y arrive Q", "F 1 1\n"),
    ("y run", "cut E Q\nreverse IN\n"),
    ("y list IN", ""),
    ("y sort IN CHI=Q --rest OUT --dry-run", ""),
  )

  // Even a question copies a journal that has a record with no receipt.
  has_receipt = each(true, false)
  with_yard(() => {
    earlier = files_in("y")
    make("track OUT")
    if not has_receipt { put_pages("y", earlier.pages) }
    check_one_yard(command, input, ["y lines", "y list IN", "y check"], other_yard(), how)
  })
}

test "whenever its folder is replaced, init makes one yard and leaves the other alone"
    with scenarios {
  how = each(Replacement.all)
  with_no_yard(() => {
    // It has to see that the folder exists, and is durable, before it can open it.
    check_one_yard("y init", "", ["y check"], other_yard(), how, opening: 6)
  })
}
