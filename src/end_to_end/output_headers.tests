// The `with` headers that only open files for writing.
import server/scenarios
import ../main { ask }

test "the line that opens the report is left out" with scenarios {
  script = """
    import csv
    MOISTURE = 0.03
    with open("trips.csv") as f:
        trips = list(csv.DictReader(f))
    ore = sum(float(t["wet_t"]) for t in trips) * (1 - MOISTURE)
    with open("report.txt", "w") as out:
        print("Monthly report", file=out)
        print(f"Ore: \{ore:,.0f} t", file=out)
    """

  expect ask(script, ["8"]).stdout == """
    # Where ore comes from
    #
    # Its value after line 8 of report.py needs 5 of the 8 statements.
    #
    # Inputs:
    #   file             line 3  trips.csv
    #   fixed in script  line 2  MOISTURE = 0.03

    import csv  # line 1
    MOISTURE = 0.03  # line 2
    with open("trips.csv") as f:  # line 3
        trips = list(csv.DictReader(f))  # line 4
    ore = sum(float(t["wet_t"]) for t in trips) * (1 - MOISTURE)  # line 5
    pass  # line 8 <- ore

    """
}

test "what only an output header needs goes with it" with scenarios {
  script = """
    import os
    FOLDER = "reports"
    MOISTURE = 0.03
    def target():
        return os.path.join(FOLDER, os.environ["MONTH"] + ".txt")
    def report(pits):
        with open(target(), mode="a", encoding="utf-8") as out:
            total = 0
            for wet in pits:
                if wet > 0:
                    total += wet * (1 - MOISTURE)  # dry tonnes
            out.write(f"Total: \{total} t\\n")
    report([300, 0, 280])
    """

  expect ask(script, ["12"]).stdout == """
    # Where total comes from
    #
    # Its value after line 12 of report.py needs 7 of the 13 statements.
    #
    # Inputs:
    #   fixed in script  line 3  MOISTURE = 0.03

    MOISTURE = 0.03  # line 3
    def report(pits):  # line 6
        total = 0  # line 8
        for wet in pits:  # line 9
            if wet > 0:  # line 10
                total += wet * (1 - MOISTURE)  # line 11: dry tonnes
        pass  # line 12 <- total
    report([300, 0, 280])  # line 13

    """
}

test "an output header's own inputs and unknown calls aren't listed" with scenarios {
  script = "import plant\nnames = ['a']\nwith open(plant.name(names), 'a'):\n  x = 0 * int()"
  expect ask(script, ["x:4"]).stdout == """
    # Where x comes from
    #
    # Its value after line 4 of report.py needs 1 of the 4 statements.
    #
    # Inputs: none

    x = 0 * int()  # line 4 <- x

    """
}

test "nested output headers go, and the blocks around them stay" with scenarios {
  script = """
    wet = 300
    if wet > 0:
        with open("report.txt", "w") as out, open("copy.bin", "xb"):
            with open("grade.txt") as f:
                with open("notes.log", "at") as notes:
                    copper = wet * float(f.read())
    else:
        copper = 0
    print(copper)
    """

  expect ask(script, ["copper:9"]).stdout == """
    # Where copper comes from
    #
    # Its value after line 9 of report.py needs 5 of the 8 statements.
    #
    # Inputs:
    #   file             line 4  grade.txt
    #   fixed in script  line 1  wet = 300

    wet = 300  # line 1
    if wet > 0:  # line 2
        with open("grade.txt") as f:  # line 4
            copper = wet * float(f.read())  # line 6
    else:
        copper = 0  # line 8
    pass  # line 9 <- copper

    """
}

test "a pass stands for an output header that has the figure" with scenarios {
  script = """
    YEAR = 2026
    month = f"\{YEAR}-12"
    with open(f"report-\{month}.txt", "w") as out:
        out.write("Monthly report")
    """

  expect ask(script, ["3"]).stdout == """
    # Where month comes from
    #
    # Its value after line 3 of report.py needs 2 of the 4 statements.
    #
    # Inputs:
    #   fixed in script  line 1  YEAR = 2026

    YEAR = 2026  # line 1
    month = f"\{YEAR}-12"  # line 2
    pass  # line 3 <- month

    """
}

test "a header that may read a file stays" with scenarios {
  script = """
    ore = 590
    MODE = "w"
    with open("plan.txt") as plan, open("report.txt", "w") as out:
        with open("totals.dat", "w+") as totals:
            with open("notes.log", MODE) as notes:
                print(ore, file=out)
    """

  expect ask(script, ["6"]).stdout == """
    # Where ore comes from
    #
    # Its value after line 6 of report.py needs 5 of the 6 statements.
    #
    # Inputs:
    #   file             line 3  plan.txt
    #   file             line 4  totals.dat
    #   fixed in script  line 1  ore = 590
    #   fixed in script  line 2  MODE = "w"
    #
    # Warning: running this may change or delete files (line 3, line 4, line 5).

    ore = 590  # line 1
    MODE = "w"  # line 2
    with open("plan.txt") as plan, open("report.txt", "w") as out:  # line 3
        with open("totals.dat", "w+") as totals:  # line 4
            with open("notes.log", MODE) as notes:  # line 5
                pass  # line 6 <- ore

    """
}

test "an output header isn't a step of two figures" with scenarios {
  script = """
    MOISTURE = 0.03
    loads = [300, 280]
    with open("report.txt", "w") as out:
        dry = [wet * (1 - MOISTURE) for wet in loads]
        ore = 0
        for t in dry:
            ore += t
        print(f"Ore \{ore} t, largest load \{max(dry)} t", file=out)
    """

  expect ask(script, ["8.1", "8.2"]).stdout == """
    In report.py, ore:8 and max(dry):8 share 3 steps.

    Shared steps:
      line 1  MOISTURE = 0.03
      line 2  loads = [300, 280]
      line 4      dry = [wet * (1 - MOISTURE) for wet in loads]

    Shared inputs:
      fixed in script  line 1  MOISTURE = 0.03
      fixed in script  line 2  loads = [300, 280]

    Steps only for ore:8:
      line 5      ore = 0
      line 6      for t in dry:
      line 7          ore += t

    Inputs only for ore:8: none

    Steps only for max(dry):8: none

    Inputs only for max(dry):8: none

    """
}

test "two figures' lists keep the else above an output header, and one that's needed"
    with scenarios {
  script = """
    if not input():
        pass
    else:
        with open("report.txt", "w") as out:
            ore = int()
            size = out.write("Ore")
    """

  expect ask(script, ["ore:5", "size:6"]).stdout == """
    In report.py, ore:5 and size:6 share 1 step.

    Shared steps:
      line 1  if not input():

    Shared inputs:
      standard input  line 1  input()

    Steps only for ore:5:
              else:
      line 5          ore = int()

    Inputs only for ore:5: none

    Steps only for size:6:
              else:
      line 4      with open("report.txt", "w") as out:
      line 6          size = out.write("Ore")

    Inputs only for size:6: none

    """
}
