// Commands on a yard whose files are damaged, or are mixed with another yard's.
import server/scenarios { CommandResult, run_command }
import ./clerk {
  Write, long_manifest, make, new_yard, other_yard, output, reads, stopped, with_no_yard, with_yard,
}
import ./yard_files { Files, expect_no_change, files_in, put_files, put_journal, put_pages }

// A yard that a build from before ids wrote.
const old_pages: [u8] = embed "../test/old_yard/pages"
const old_journal: [u8] = embed "../test/old_yard/journal"

fn mixed_up() -> CommandResult {
  stopped(3, "the yard is damaged: the page file and the journal don't belong together")
}

test "damage to the journal is reported, and the journal is left as it was" with scenarios {
  with_yard(() => {
    var bytes = files_in("y").journal
    bytes[2000] ^= 1
    put_journal("y", bytes)
    expect_no_change(() => {
      expect run_command(each("y lines", "y track X"))
        == stopped(3, "the yard is damaged: change 2 in the journal can't be read")
    })
  })
}

test "changes that were done aren't dropped with the end of the journal" with scenarios {
  with_yard(() => {
    for number in 1..=8 { make("track X{number}") }
    var bytes = files_in("y").journal
    bytes[bytes.size - 4096..].fill(0)
    put_journal("y", bytes)
    expect_no_change(() => {
      expect run_command(each("y check", "y lines", "y track X"))
        == stopped(3, "the yard is damaged: change 10 in the journal can't be read")
    })
  })
}

test "a damaged page is reported by each command that needs it" with scenarios {
  with_yard(() => {
    make("arrive IN", long_manifest())
    var bytes = files_in("y").pages
    bytes[6 * 512 + 40] ^= 1  // Page 5 is the leaf that has A to E.
    put_pages("y", bytes)
    for command in ["where B", "list IN", "cut C Q", "check"] {
      expect run_command("y {command}")
        == stopped(3, "the yard is damaged: page 5 fails its checksum")
    }

    expect output("where C9000").starts_with("C9000 is car 9006 of 12005")
  })
}

test "another yard's page file is refused, though it has as many pages and changes" with scenarios {
  with_no_yard(() => {
    new_yard("east", long_manifest(kg: 1))
    new_yard("west", long_manifest(kg: 2))
    put_pages("west", files_in("east").pages)
    for words in ["lines", "check"] { expect run_command("west {words}") == mixed_up() }
  })
}

test "every command refuses the files of two yards, even if one is old, and changes neither"
    with scenarios {
  with_yard(() => {
    own = files_in("y")
    mixed = each(
      Files { ..own, pages: other_yard().pages },
      Files { ..own, pages: copy old_pages },
      Files { ..own, journal: copy old_journal },
    )

    put_files("y", mixed)
    expect_no_change(() => {
      for write in Write.all {
        expect run_command(write.command, input: write.input.bytes) == mixed_up()
      }

      for command in reads + ["y init", "y tally IN", "y ahead B", "y sort IN CHI=Q --dry-run"] {
        expect run_command(command) == mixed_up()
      }
    })
  })
}
