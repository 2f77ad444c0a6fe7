// What each change and question does and prints, and when it's refused.
import server/scenarios { CommandResult, run_command }
import ./clerk { bad_weight, consist, make, output, stopped, with_empty_yard, with_yard }
import ./yard_files { expect_no_change }

const inbound = """
  A1 80000 1800 to CHI
  A2 70000 1800 forward to CHI
  A3 60000 2000 backward to CHI
  K1 50000 1500 to KC
  D1 90000 1700 to DEN
  X1 30000 1500
  D2 60000 1700 backward to DEN
  A4 40000 1400 to CHI
  S1 20000 1600 to SEA

  """

test "each maneuver" with scenarios {
  with_yard(() => {
    make("cut D Q")
    expect consist("IN") == "A B' C" and consist("Q") == "D E"
    make("move A B Q --behind D --turn")
    expect consist("IN") == "C" and consist("Q") == "D B A' E"
    expect output("reverse Q") == "done: 1 page written\n"
    expect consist("Q") == "E' A B' D'"
    make("turn B E")
    expect consist("Q") == "B A' E D'"
    make("couple Q IN --head")
    expect consist("IN") == "B A' E D' C" and consist("Q") == ""

    make("cut C Q")
    make("depart Q")
    make("track X --max-length 5")
    make("remove X")
    expect output("lines") == "track IN: 4 cars, 120 kg, 12 cm\n"
  })
}

test "a plan takes every maneuver, and can fill a train right up to both limits" with scenarios {
  with_empty_yard(() => {
    lines = """
      track IN
      track T1 --max-length 3000
      train Q1 --max-weight 200000 --max-length 6500
      train Q2 --max-weight 90000 --max-length 9000

      """
    expect output("run", lines) == "done: 3 pages written\n".repeat(4)
    arriving = """
      A 30000 1500
      B 40000 1600 backward to KC
      C 50000 1700
      D 80000 1700 to CHI
      E 20000 1400
      F 10000 1300

      """
    expect output("arrive IN", arriving) == "done: 4 pages written\n"

    plan = """
      cut E T1
      move B A Q1
      couple IN Q1 --behind A --turn
      turn B C
      reverse Q1
      move F F T1 --head
      cut E Q2
      depart Q2
      remove IN

      """
    expect output("run", plan).lines() == [
      "done: 6 pages written",
      "done: 6 pages written",
      "done: 7 pages written",
      "done: 5 pages written",
      "done: 1 page written",
      "done: 5 pages written",
      "done: 6 pages written",
      "done: 5 pages written",
      "done: 3 pages written",
    ]
    expect run_command("y couple T1 Q1 --head")
      == stopped(1, "Q1 would be 210000 kg, over its weight limit of 200000 kg")
    expect output("ahead A -n 2")
      == "2 B 40000 1600 backward to KC\n3 D 80000 1700 forward to CHI\n"
    expect output("lines").lines() == [
      "train Q1: 4 cars, 200000 of 200000 kg, 6500 of 6500 cm",
      "track T1: 1 car, 10000 kg, 1300 of 3000 cm",
    ]
    expect run_command("y where E") == stopped(1, "there's no car E")
  })
}

test "each question" with scenarios {
  with_yard(() => {
    expect output("where B").lines() == [
      "B is car 2 of 5 on track IN, facing backward",
      "ahead: 1 car, 10 kg, 1 cm",
      "behind: 3 cars, 120 kg, 12 cm",
    ]
    expect output("ahead A") == ""
    expect output("ahead C") == "1 A 10 1 forward\n2 B 20 2 backward\n"
    expect output("ahead C -n {Int.max_value()}") == output("ahead C")
    expect output("ahead E -n 1") == "4 D 40 4 forward\n"
    expect output("list IN --from 3 -n 2") == "3 C 30 3 forward\n4 D 40 4 forward\n"
    expect output("list IN --from 5 -n {Int.max_value()}") == "5 E 50 5 forward\n"
    expect output("list IN --from {Int.max_value()}") == ""
    expect output("lines")
      == "track IN: 5 cars, 150 kg, 15 cm\ntrain Q: 0 cars, 0 of 120 kg, 0 of 100 cm\n"
    expect output("check") == "sound: 2 lines, 5 cars, 6 pages (0 free)\n"
  })
}

test "a destination is shown, goes with its car, and is forgotten when that departs"
    with scenarios {
  with_yard(() => {
    make("arrive IN", "F 6 1 to CHI\nG 7 2 backward to KC\n")
    make("cut E Q --turn")
    expect output("list Q") == "1 G 7 2 forward to KC\n2 F 6 1 backward to CHI\n3 E 50 5 backward\n"
    expect output("ahead F") == "1 G 7 2 forward to KC\n"
    expect output("where F").lines()[0]
      == "F is car 2 of 3 on train Q, facing backward, bound for CHI"

    make("depart Q")
    make("arrive IN", "F 6 1\n")
    expect output("list IN --from 5") == "5 F 6 1 forward\n"
  })
}

test "bill sets or replaces a destination, and unbill clears it, by hand or in a plan"
    with scenarios {
  with_yard(() => {
    for command in ["bill B KC", "bill B CHI", "bill B CHI", "unbill A"] { make(command) }
    expect output("ahead C") == "1 A 10 1 forward\n2 B 20 2 backward to CHI\n"
    make("run", "bill A Q\nunbill B\n")
    expect output("ahead C") == "1 A 10 1 forward to Q\n2 B 20 2 backward\n"
  })
}

test "weigh replaces a car's weight and nothing else, by hand or in a plan" with scenarios {
  with_empty_yard(() => {
    expect output("run", "track IN\ntrain Q1 --max-weight 900000 --max-length 9000\n")
      == "done: 3 pages written\n".repeat(2)
    arriving = """
      A1 30000 1800 to CHI
      A2 95000 1700 backward to KC
      A3 60000 2000
      A4 40000 1500

      """
    expect output("arrive IN", arriving) == "done: 4 pages written\n"
    make("weigh A1 110000")

    plan = "move A1 A3 Q1 --turn\nweigh A2 28000\nweigh A3 60000\nweigh A9 50000\nweigh A3 70000\n"
    result = run_command("y run", input: plan)
    expect result.exit_code == 1 and result.stderr == "yard: row 4: there's no car A9\n"
    expect result.stdout.lines().map(row => "{row.cut(':').0}") == ["done", "done", "done"]
    expect run_command("y weigh A2 0") == stopped(2, bad_weight)

    expect output("list Q1").lines() == [
      "1 A3 60000 2000 backward",
      "2 A2 28000 1700 forward to KC",
      "3 A1 110000 1800 backward to CHI",
    ]
    expect output("where A3").lines() == [
      "A3 is car 1 of 3 on train Q1, facing backward",
      "ahead: 0 cars, 0 kg, 0 cm",
      "behind: 2 cars, 138000 kg, 3500 cm",
    ]
  })
}

test "totals, couplings and sorts go by a car's new weight" with scenarios {
  with_yard(() => {
    make("run", "track X\nbill A CHI\nbill B CHI\nweigh A 101\n")
    expect output("tally IN")
      == "CHI: 2 cars, 121 kg, 3 cm\nno destination: 3 cars, 120 kg, 12 cm\n"
    expect output("lines").lines()[0] == "track IN: 5 cars, 241 kg, 15 cm"
    expect run_command("y move A B Q")
      == stopped(1, "Q would be 121 kg, over its weight limit of 120 kg")
    expect output("sort IN CHI=Q,X --dry-run") == "move A A Q\nmove B B X\n"

    make("weigh B 19")
    expect output("sort IN CHI=Q,X").starts_with("move A B Q\ndone: ")
  })
}

test "a weighing that would overload a train is refused until there's room" with scenarios {
  with_yard(() => {
    make("cut D Q")
    expect run_command("y weigh E 81")
      == stopped(1, "Q would be 121 kg, over its weight limit of 120 kg")
    expect output("list Q") == "1 D 40 4 forward\n2 E 50 5 forward\n"

    make("run", "move D D IN\nweigh E 81\n")
    expect output("list Q") == "1 E 81 5 forward\n"
  })
}

test "a tally has each destination in ASCII order, and then the cars with none" with scenarios {
  with_yard(() => {
    expect output("tally Q") == ""
    make("arrive Q", "F 1 2 to z\nG 3 4 to a\nH 5 6 to Z1\nI 7 8 to z\nJ 1 1 to _\nK 2 2 to Z\n")
    billed = """
      Z: 1 car, 2 kg, 2 cm
      Z1: 1 car, 5 kg, 6 cm
      _: 1 car, 1 kg, 1 cm
      a: 1 car, 3 kg, 4 cm
      z: 2 cars, 8 kg, 10 cm

      """
    expect output("tally Q") == billed
    make("move A B Q --head")
    expect output("tally Q") == "{billed}no destination: 2 cars, 30 kg, 3 cm\n"
  })
}

test "inbound cars are tallied, tried in a dry run, billed and sorted in a plan" with scenarios {
  with_empty_yard(() => {
    lines = """
      track IN
      track T1 --max-length 5000
      track T2
      train Q1 --max-weight 150000 --max-length 9000

      """
    expect output("run", lines) == "done: 3 pages written\n".repeat(4)
    make("arrive IN", inbound)

    expect_no_change(() => {
      expect output("sort IN CHI=T1,T2 KC=T2 DEN=Q1 --dry-run")
        == "move A1 A2 T1\nmove A3 K1 T2\nmove D1 D1 Q1\nmove D2 D2 Q1\nmove A4 A4 T1\n"
      expect run_command("y sort IN CHI=T2 KC=Q1 DEN=Q1 --rest T1")
        == stopped(1, "there's no room for D2 on any line of its route")
    })

    expect output("tally IN").lines() == [
      "CHI: 4 cars, 250000 kg, 7000 cm",
      "DEN: 2 cars, 150000 kg, 3400 cm",
      "KC: 1 car, 50000 kg, 1500 cm",
      "SEA: 1 car, 20000 kg, 1600 cm",
      "no destination: 1 car, 30000 kg, 1500 cm",
    ]

    plan = "bill X1 KC\nunbill D1\nsort IN CHI=T1,T2 KC=T2 DEN=Q1 --rest T2\n"
    expect output("run", plan).lines().map(row => "{row.cut(':').0}") == [
      "done", "done", "move A1 A2 T1", "move A3 X1 T2", "move D2 D2 Q1", "move A4 A4 T1",
      "move S1 S1 T2", "done",
    ]
    expect output("list T2").lines() == [
      "1 A3 60000 2000 backward to CHI",
      "2 K1 50000 1500 forward to KC",
      "3 D1 90000 1700 forward",
      "4 X1 30000 1500 forward to KC",
      "5 S1 20000 1600 forward to SEA",
    ]
  })
}

test "a sort and its dry run are refused alike, with no switch list and no change" with scenarios {
  flag = each("", " --dry-run")
  with_yard(() => {
    make("run", "bill A CHI\nbill C CHI\n")
    expect_no_change(() => {
      for (words, message) in [
        ("Z CHI=Q", "there's no train or track Z"),
        ("IN CHI=Q,Z", "there's no train or track Z"),
        ("IN CHI=Q KC=Z", "there's no train or track Z"),
        ("IN CHI=Q --rest Z", "there's no train or track Z"),
        ("IN CHI=Q KC=Q,IN", "IN can't be sorted onto itself"),
        ("IN CHI=Q --rest IN", "IN can't be sorted onto itself"),
        ("IN chi=Q", "no car on IN would move"),
        ("Q CHI=IN --rest IN", "no car on Q would move"),
        ("IN CHI=Q,Q --rest Q", "there's no room for E on any line of its route"),
      ] {
        expect run_command("y sort {words}{flag}") == stopped(1, message)
      }
    })
  })
}

test "a refusal exits with 1, and changes nothing" with scenarios {
  with_yard(() => {
    make("track X --max-length 8")
    expect_no_change(() => {
      for (command, message) in [
        ("y couple IN Q", "Q would be 150 kg, over its weight limit of 120 kg"),
        ("y cut D X", "X would be 9 cm, over its length limit of 8 cm"),
        ("y cut Z Q", "there's no car Z"),
        ("y cut A Z", "there's no train or track Z"),
        ("y bill Z CHI", "there's no car Z"),
        ("y unbill Z", "there's no car Z"),
        ("y weigh Z 10", "there's no car Z"),
        ("y tally Z", "there's no train or track Z"),
        ("y couple IN IN", "IN can't be coupled to itself"),
        ("y couple Q IN", "Q has no cars"),
        ("y move A B Q --behind C", "C isn't on Q"),
        ("y move A C IN --behind C", "C is one of the cars that would move"),
        ("y track Q", "there's already a train or track Q"),
        ("y remove IN", "IN still has cars"),
        ("y depart IN", "IN is a track, and only a train can depart"),
        ("y init", "there's already a yard in that folder"),
        ("z lines", "there's no yard in that folder"),
      ] {
        expect run_command(command) == stopped(1, message)
      }

      expect run_command("y arrive Q", input: "F 1 1\nA 1 1\n")
        == stopped(1, "A is already in the yard")
      expect run_command("y arrive Q", input: "F 1 1\nF 1 1\n") == stopped(1, "F is listed twice")
    })
  })
}

test "a plan runs until a step is refused" with scenarios {
  with_yard(() => {
    plan = "cut E Q\n# Now turn it.\nreverse Q\ncouple IN Q\nreverse IN\n"
    expect run_command("y run", input: plan) == CommandResult {
      exit_code: 1,
      stdout: "done: 6 pages written\ndone: 1 page written\n",
      stderr: "yard: row 4: Q would be 150 kg, over its weight limit of 120 kg\n",
    }

    expect consist("IN") == "A B' C D" and consist("Q") == "E'"
  })
}
