// Reading the rows of a plan or a manifest.
import server/scenarios { CommandResult, run_command }
import ./clerk { consist, output, stopped, with_empty_yard, with_yard }
import ./yard_files { expect_no_change, files_in, put_files }

// Each input has every kind of row and ending, and a byte-order mark.
table Input | command: Str  | text: Str {
  plan      | "y run"       | "\u{feff}weigh A 95\r\n# é\r\n\n \t\nmove B C Q --turn\n\r\nbill A CHI\n"
  manifest  | "y arrive IN" | "\u{feff}F 82 18 to CHI\r\n# é\r\n\n \t\nG 1 10 backward\n\r\nH 1 10\n"
}

fn cut_off(row: Int) -> CommandResult {
  stopped(2, "row {row}: it has no newline and may be cut off")
}

test "a plan with a mistake in any row changes nothing" with scenarios {
  with_yard(() => {
    for row in [
      "cut E",
      "fly Q",
      "lines",
      "tally IN",
      "sort IN CHI=Q --rest Q --dry-run",
      "arrive Q",
      "run",
      "cut --help",
      "--help",
    ] {
      result = run_command("y run", input: "cut E Q\n{row}\n")
      expect result.exit_code == 2 and result.stdout == ""
      expect result.stderr.starts_with("yard: row 2: ")
    }

    expect consist("Q") == ""
  })
}

test "a plan or a manifest that's cut off in its last row changes nothing" with scenarios {
  with_empty_yard(() => {
    expect output("run", "track IN\r\ntrack T1\ntrack T2\n# end\n")
      == "done: 3 pages written\n".repeat(3)
    expect output("arrive IN", "C1 40000 1800 to CHI\r\nC2 50000 1700\r\n")
      == "done: 4 pages written\n"

    expect run_command("y run", input: "reverse IN\nweigh C2 95") == cut_off(2)
    expect run_command("y arrive IN", input: "N0 70000 1500\n\nN1 82000 18") == cut_off(3)
    expect output("list IN") == "1 C1 40000 1800 forward to CHI\n2 C2 50000 1700 forward\n"
  })
}

test "wherever input is cut, it's taken only if it ends between rows" with scenarios {
  input = each(Input.all)
  with_yard(() => {
    before = files_in("y")
    for size in 4..=input.text.size {
      kept = input.text.bytes[..size]
      if kept.ends_with("\n") {
        expect run_command(input.command, input: kept).exit_code == 0
        expect files_in("y") != before
        put_files("y", before)
      } else {
        last_row = kept.count(byte => byte == '\n') + 1
        expect_no_change(() => {
          expect run_command(input.command, input: kept) == cut_off(last_row)
        })
      }
    }
  })
}

test "input with no rows is an empty plan, and a manifest with no cars" with scenarios {
  input = each("", "\u{feff}", "\n", "\u{feff}# none\r\n")
  with_yard(() => {
    expect output("run", input) == ""
    expect run_command("y arrive IN", input: input.bytes) == stopped(2, "the input has no cars")
  })
}
