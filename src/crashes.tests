// Commands that meet a kill, a power cut, a failing disk or a full one.
import server/scenarios { check_all_or_nothing, run_command }
import ./clerk { Write, fill_yard, long_manifest, make, output, reads, with_no_yard, with_yard }

// Until the first checkpoint, the page file has only the receipt, which a fault may leave behind.
const unsynced: List<Text> = ["y/pages"]

test "through a kill, a power cut or a failing disk, a change is whole or absent" with scenarios {
  set_time_limit(300s)
  write = each(Write.all)
  with_yard(() => {
    fill_yard()
    check_all_or_nothing(
      write.command,
      input: write.input.bytes,
      reads: reads,
      ignored_files: unsynced,
    )
  })
}

test "whatever fails, init makes a whole yard or none" with scenarios {
  with_no_yard(() => check_all_or_nothing("y init", reads: ["y check"]))
}

// In its page, this train's limits and the zeros after them are the bytes of a journal record.
test "a crash doesn't stop the yard because of a train's limits" with scenarios {
  with_yard(() => {
    check_all_or_nothing(
      "y train T --max-weight 2270665487570698176 --max-length 32",
      reads: ["y lines", "y check"],
      ignored_files: unsynced,
    )
  })
}

test "a change stands if the disk fills up in the checkpoint after it" with scenarios {
  with_yard(() => {
    scenarios.main_host().edit_disk(disk => disk.free_bytes = 1_600_000)
    arrival = run_command("y arrive IN", input: long_manifest().bytes)
    expect arrival.exit_code == 0 and arrival.stdout.starts_with("done: ")
    expect arrival.stderr.starts_with("yard: the journal couldn't be emptied, but nothing is lost")
    expect run_command("y reverse IN").exit_code == 3

    scenarios.main_host().edit_disk(disk => disk.free_bytes = 100_000_000)
    make("reverse IN")
    expect output("list IN -n 1") == "1 C11999 1 1 backward\n"
  })
}
