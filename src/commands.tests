// Mistakes in a command's words, by hand or in a plan.
import server/scenarios { run_command }
import ./clerk { bad_weight, consist, make, output, stopped, with_yard }
import ./yard_files { expect_no_change, files_in, put_files }

// Commands, each with options that it can take all at once.
const commands_with_options: List<(Text, List<Text>)> = [
  ("train R", ["--max-weight 5", "--max-length 5"]),
  ("track R", ["--max-length 5"]),
  ("cut E Q", ["--head", "--turn"]),
  ("cut E IN", ["--behind A"]),
  ("couple Q IN", ["--head", "--turn"]),
  ("couple Q IN", ["--behind A"]),
  ("move C D Q", ["--head", "--turn"]),
  ("move C D IN", ["--behind A"]),
  ("sort IN CHI=Q", ["--rest OUT"]),
  ("sort IN CHI=Q", ["--rest OUT", "--dry-run"]),
  ("ahead E", ["-n 2"]),
  ("list IN", ["--from 2", "-n 2"]),
]

fn spellings(option: Str) -> List<Text> {
  (name, some(value)) = option.cut(' ') else return [option]
  [option, if name.starts_with("--") { "{name}={value}" } else { "{name}{value}" }]
}

// The first word of each indented row of a help text.
fn listed_in_help(words: Str) -> List<Text> {
  rows = output("{words} --help")
  rows.lines()
    .filter(row => row.starts_with("  ") and not row.contains("--help"))
    .map(row => "{row.trim().cut(' ').0}")
}

test "a mistake in the command or its input exits with 2" with scenarios {
  with_yard(() => {
    expect run_command("y arrive Q", input: "F 1 1\n\nG 0 1\n")
      == stopped(2, "row 3: a weight is a whole number of kilograms, from 1 to 10000000")
    expect run_command("y arrive Q") == stopped(2, "the input has no cars")
    for command in ["train R", "track R --max-length 0", "where a/b", "cut A Q --head --behind B"] {
      expect run_command("y {command}").exit_code == 2
    }

    for command in ["bill A", "bill A a/b", "unbill A CHI"] {
      expect run_command("y {command}").exit_code == 2
    }

    expect consist("Q") == ""
  })
}

test "weigh takes just the weights that a manifest does" with scenarios {
  with_yard(() => {
    for kg in ["0", "-1", "+5", "1.5", "1e3", "1,000", "5kg", "10000001", "9".repeat(20)] {
      expect run_command("y arrive IN", input: "F {kg} 1\n").exit_code == 2
      expect run_command("y weigh A {kg}") == stopped(2, bad_weight)
      expect run_command("y run", input: "weigh A 7\nweigh A {kg}\n").exit_code == 2
    }

    for words in ["", "A", "A 5 5"] { expect run_command("y weigh {words}").exit_code == 2 }
    expect output("ahead B") == "1 A 10 1 forward\n"

    make("run", "weigh A 1\nweigh B 10000000\nweigh C 007\n")
    expect output("ahead D") == "1 A 1 1 forward\n2 B 10000000 2 backward\n3 C 7 3 forward\n"
  })
}

test "no route, a malformed one, or two for one destination is a mistake" with scenarios {
  with_yard(() => {
    for routes in [
      "--rest Q", "CHI", "CHI=", "=Q", "CHI=Q,", "CHI=,Q", "CHI=Q,,Q", "CHI=Q=Q", "CHI,KC=Q",
      "CHI=-Q", "CHI=Q KC=Q CHI=Q", "CHI=Z CHI=Q", "CHI=Q --rest", "CHI=Q --rest Q,Q",
    ] {
      for result in [
        run_command("y sort IN {routes}"),
        run_command("y sort IN --dry-run {routes}"),
        run_command("y run", input: "cut E Q\nsort IN {routes}\n"),
      ] {
        expect result.exit_code == 2 and result.stdout == ""
      }
    }

    expect consist("Q") == ""
  })
}

test "an option that's given twice is a mistake, by hand or in a plan" with scenarios {
  with_yard(() => {
    make("run", "track T1\ntrack T2\n")
    expect_no_change(() => {
      expect run_command("y sort IN CHI=T1 --rest NOPE --rest T2")
        == stopped(2, "--rest was given twice (see --help)")

      plan = "cut B T1\ntrain R --max-weight=5 --max-length 9000 --max-weight 900000\n"
      expect run_command("y run", input: plan) == stopped(2, "row 2: --max-weight was given twice")
    })
  })
}

test "a negative number that's given twice isn't taken for an option" with scenarios {
  with_yard(() => {
    expect run_command("y train R --max-weight -5 --max-length -5")
      == stopped(2, "--max-weight must be at least 1 (see --help)")
  })
}

test "no option of any command can be repeated, in either spelling" with scenarios {
  with_yard(() => {
    make("run", "track OUT\ncut E Q\n")
    before = files_in("y")
    var tried = Set<Text>()
    for (words, options) in commands_with_options {
      for option in options {
        name = option.cut(' ').0
        tried.add("{words.cut(' ').0} {name}")
        others = options.filter(other => other != option).join(" ")
        expect run_command("y {words} {option} {others}").exit_code == 0
        put_files("y", before)

        for first in spellings(option) {
          for second in spellings(option) {
            command = "{words} {first} {others} {second}"
            expect_no_change(() => {
              expect run_command("y {command}") == stopped(2, "{name} was given twice (see --help)")
              expect run_command("y run", input: "reverse IN\n{command}\n")
                == stopped(2, "row 2: {name} was given twice")
            })
          }
        }
      }
    }

    // So a new option can't be left out above.
    for command in listed_in_help("") {
      for name in listed_in_help(command).filter(word => word.starts_with("-")) {
        expect tried.has("{command} {name}")
      }
    }
  })
}
