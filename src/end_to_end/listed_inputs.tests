// The list of inputs in a shortened script's heading.
import server/scenarios
import ../main { ask }

test "a dictionary's keys are listed as files, and not its labels" with scenarios {
  script = """
    PITS = \{"north.csv": "Rajo Norte", "south.csv": "Rajo Sur"}
    trips = 0
    for name, label in PITS.items():
        trips += len(open(name).readlines())
    print(trips)
    """

  expect ask(script, ["5"]).stdout == """
    # Where trips comes from
    #
    # Its value after line 5 of report.py needs 4 of the 5 statements.
    #
    # Inputs:
    #   file             line 4  north.csv
    #   file             line 4  south.csv
    #   fixed in script  line 1  PITS = \{"north.csv": "Rajo Norte", "south.csv": "Rajo Sur"}

    PITS = \{"north.csv": "Rajo Norte", "south.csv": "Rajo Sur"}  # line 1
    trips = 0  # line 2
    for name, label in PITS.items():  # line 3
        trips += len(open(name).readlines())  # line 4
    pass  # line 5 <- trips

    """
}

test "a loop over a dictionary's two files lists just those" with scenarios {
  script = """
    PITS = \{"Norte": "north.csv", "Sur": "south.csv"}
    trips = 0
    for pit, name in PITS.items():
        trips += len(open(name).readlines())
    ore = trips * 290
    fuel = trips * 41
    """

  expect ask(script, ["ore:5"]).stdout == """
    # Where ore comes from
    #
    # Its value after line 5 of report.py needs 5 of the 6 statements.
    #
    # Inputs:
    #   file             line 4  north.csv
    #   file             line 4  south.csv
    #   fixed in script  line 1  PITS = \{"Norte": "north.csv", "Sur": "south.csv"}

    PITS = \{"Norte": "north.csv", "Sur": "south.csv"}  # line 1
    trips = 0  # line 2
    for pit, name in PITS.items():  # line 3
        trips += len(open(name).readlines())  # line 4
    ore = trips * 290  # line 5 <- ore

    """
}

test "a dictionary's value that's worked out still has its row" with scenarios {
  script = """
    PITS = \{"Norte": "north.csv"}
    PITS["Sur"] = input()
    trips = 0
    for name in PITS.values():
        trips += len(open(name).readlines())
    ore = trips * 290
    """

  expect ask(script, ["ore:6"]).stdout == """
    # Where ore comes from
    #
    # Its value after line 6 of report.py needs 6 of the 6 statements.
    #
    # Inputs:
    #   file             line 5  (a name worked out for line 5)
    #   file             line 5  north.csv
    #   standard input   line 2  input()
    #   fixed in script  line 1  PITS = \{"Norte": "north.csv"}

    PITS = \{"Norte": "north.csv"}  # line 1
    PITS["Sur"] = input()  # line 2
    trips = 0  # line 3
    for name in PITS.values():  # line 4
        trips += len(open(name).readlines())  # line 5
    ore = trips * 290  # line 6 <- ore

    """
}

test "the environment, the command line and the clock are inputs" with scenarios {
  script = """
    import os, sys
    from datetime import date
    moisture = float(os.environ["MOISTURE"])
    wet = float(sys.argv[1])
    days = date.today().day
    who = input("Signed by: ")
    print(wet * (1 - moisture) / days)
    """

  expect ask(script, ["7"]).stdout == """
    # Where wet * (1 - moisture) / days comes from
    #
    # Its value after line 7 of report.py needs 5 of the 7 statements.
    #
    # Inputs:
    #   environment   line 3  MOISTURE
    #   command line  line 4  sys.argv
    #   clock         line 5  datetime.date.today()

    import os, sys  # line 1
    from datetime import date  # line 2
    moisture = float(os.environ["MOISTURE"])  # line 3
    wet = float(sys.argv[1])  # line 4
    days = date.today().day  # line 5
    pass  # line 7 <- wet * (1 - moisture) / days

    """
}
