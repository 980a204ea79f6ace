// A figure that's asked for by its number, and the list of those numbers.
import server/scenarios { CommandResult, read_file, run_command }
import ../main { ask, kpi_report, refusal, with_tool }

test "a line alone asks for its only figure" with scenarios {
  script = """
    class Mill:
        @property
        def rate(self):
            return self.fed / self.hours
    def report(shifts):
        for fed, hours, kwh in shifts:
            mill = Mill()
            mill.fed = fed
            mill.hours = hours
            mill.power = kwh
            if hours > 0:
                print("Rate:", mill.rate, "t/h")
    report([(900, 12, 5100), (0, 0, 40)])
    """

  expect ask(script, ["12"]).stdout == """
    # Where mill.rate comes from
    #
    # Its value after line 12 of report.py needs 10 of the 12 statements.
    #
    # Inputs: none

    class Mill:  # line 1
        @property
        def rate(self):  # line 3
            return self.fed / self.hours  # line 4
    def report(shifts):  # line 5
        for fed, hours, kwh in shifts:  # line 6
            mill = Mill()  # line 7
            mill.fed = fed  # line 8
            mill.hours = hours  # line 9
            if hours > 0:  # line 11
                pass  # line 12 <- mill.rate
    report([(900, 12, 5100), (0, 0, 40)])  # line 13

    """
}

test "a figure that's asked for by number is shown by its formula" with scenarios {
  expect ask(kpi_report, [`kpi["ore"]:10`, "10.2"]).stdout == """
    In report.py, kpi["ore"]:10 and kpi['litres'] * PRICE:10 share 2 steps.

    Shared steps:
      line 1  import csv
      line 4  kpi = \{}

    Shared inputs: none

    Steps only for kpi["ore"]:10:
      line 2  MOISTURE = 0.03
      line 5  kpi["ore"] = 0
      line 6  for trip in csv.DictReader(open("trips.csv")):
      line 7      kpi["ore"] += float(trip["wet_t"]) * (1 - MOISTURE)

    Inputs only for kpi["ore"]:10:
      file             line 6  trips.csv
      fixed in script  line 2  MOISTURE = 0.03

    Steps only for kpi['litres'] * PRICE:10:
      line 3  PRICE = 1.15
      line 8  fills = list(csv.DictReader(open("diesel.csv")))
      line 9  kpi["litres"] = sum(float(fill["l"]) for fill in fills)

    Inputs only for kpi['litres'] * PRICE:10:
      file             line 8  diesel.csv
      fixed in script  line 3  PRICE = 1.15

    """
}

test "a number that names no one figure is refused, with those that there are" with scenarios {
  both = "that statement shows 2 figures: 10.1 is kpi['ore']; 10.2 is kpi['litres'] * PRICE"
  for number in ["10", "10.0", "10.3"] {
    expect ask(kpi_report, [number]) == refusal(1, "{number}: {both}")
  }

  expect ask(kpi_report, ["10.1", "9"]) == refusal(1, "9: that statement shows no figure")
  expect ask(kpi_report, ["11.1"]) == refusal(1, "11.1: there's no statement on that line")
}

test "a number has its formula's answer, with the line that was typed" with scenarios {
  script = "a = [1]\nprint(a,\n  a[0] +\n  1)\nif not a: print(b); b = 1; print(b * 2)\nprint(c + 1); c = 1"
  expect ask(script, ["2.1"]) == ask(script, ["a:2"])
  expect ask(script, ["4.2"]) == ask(script, ["a[0] + 1:4"])
  expect ask(script, ["4.2"]).stdout.contains("after line 4 of")
  expect ask(script, ["5"]) == ask(script, ["b * 2:5"])
  expect ask(script, ["6"]) == refusal(1, "6: that statement shows no figure")
}

test "the figures that a script shows are listed" with scenarios {
  script = """
    kpi = \{"ore": 590, "waste": 280}
    pits = ["north", "south"]
    width = 8
    lines = [f"  Ore  moved: \{kpi['ore']:>\{width},} t, waste \{kpi['waste']!r}"]
    print("Strip ratio:",
          round(kpi["waste"] / kpi["ore"], 2), len(pits), sep="  ")
    print(", ".join(f"\{pit} pit" for pit in pits))
    print(*lines)
    for pit in pits:
        print("Pit", f" \{pit.title()}", sum(kpi[k] for k in kpi))
    """

  expect ask(script, ["--list"]).stdout == """
    Figures in report.py:
      4.1   Ore moved:    kpi['ore']
      4.2   t, waste      kpi['waste']
      5.1   Strip ratio:  round(kpi["waste"] / kpi["ore"], 2)
      5.2                 len(pits)
      10.1  Pit           pit.title()
      10.2                sum(kpi[k] for k in kpi)

    """
}

test "a list has what can be asked for, by first lines, whether or not it's reached"
    with scenarios {
  script = "print(a); print(b)\nif f'\{c}': print(d)\n@e(f'\{g}')\ndef h():\n  return\n  print(\ni); print(j)"
  expect ask(script, ["--list"]).stdout
    == "Figures in report.py:\n  1.1    b\n  2.1    d\n  3.1    g\n  6.1    i\n  7.1    j\n"
}

test "--list can be saved, ignores the other options, and takes no figure" with scenarios {
  with_tool(() => {
    expect run_command("in.py --list --no-checks --read-only a -o out.txt") == CommandResult {}
    expect read_file("out.txt") == "Figures in in.py: none\n"
    expect run_command("in.py --list -o in.py") == refusal(2, "--out would overwrite the script")
    expect run_command("bad.py --list") == refusal(1, "bad.py, line 2: unmatched ')'")
    for arguments in ["in.py", "in.py --list ore:1", "in.py 1 2 --list"] {
      expect run_command(arguments) == refusal(2, "give either a figure or --list (see --help)")
    }
  })
}
