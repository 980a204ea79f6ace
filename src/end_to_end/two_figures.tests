// The steps and inputs that two figures share.
import server/scenarios { run_command }
import ../main { ask, with_tool }

test "two figures' steps and inputs are sorted into shared and not" with scenarios {
  with_tool(() => {
    expect run_command("in.py copper:3 both:4").stdout == """
      In in.py, copper:3 and both:4 share 2 steps.

      Shared steps:
        line 1  ore = 900
        line 3  copper = ore * 0.01

      Shared inputs:
        fixed in script  line 1  ore = 900

      Steps only for copper:3: none

      Inputs only for copper:3: none

      Steps only for both:4:
        line 2  moly = 2
        line 4  both = copper + moly

      Inputs only for both:4:
        fixed in script  line 2  moly = 2

      """

    expect run_command("in.py ore:1 moly:2").stdout.contains("Shared steps: none")
    expect run_command("else.py b:5 b:5").stdout.contains("b = 1\n          else:\n  line 4")
    expect run_command("in.py ore:1 moly:1").exit_code == 1
  })
}

test "two files whose names end alike aren't taken for one input" with scenarios {
  with_tool(() => {
    expect run_command("pits.py a:1 b:2").stdout.contains("Shared inputs: none")
    expect run_command("pits.py a:1 b:2").stdout
      .contains("Inputs for b:2 that may or may not be shared:\n  file  line 2  ")
    expect run_command("pits.py c:3").stdout.count("...trips.csv") == 2
  })
}

test "two files whose names are in one list may or may not be shared" with scenarios {
  script = """
    FILES = ["north.csv", "south.csv"]
    y = len(open(FILES[0]).readlines())
    x = len(open(FILES[1]).readlines())
    """

  expect ask(script, ["y:2", "x:3"]).stdout == """
    In report.py, y:2 and x:3 share 1 step.

    Shared steps:
      line 1  FILES = ["north.csv", "south.csv"]

    Shared inputs:
      fixed in script  line 1  FILES = ["north.csv", "south.csv"]

    Steps only for y:2:
      line 2  y = len(open(FILES[0]).readlines())

    Inputs only for y:2: none

    Inputs for y:2 that may or may not be shared:
      file  line 2  north.csv
      file  line 2  south.csv

    Steps only for x:3:
      line 3  x = len(open(FILES[1]).readlines())

    Inputs only for x:3: none

    Inputs for x:3 that may or may not be shared:
      file  line 3  north.csv
      file  line 3  south.csv

    """
}

test "two figures from one loop over a dictionary share just its files" with scenarios {
  script = """
    PITS = \{"Norte": "north.csv", "Sur": "south.csv"}
    trips = 0
    for name in PITS.values():
        trips += len(open(name).readlines())
    ore = trips * 290
    fuel = trips * 41
    """

  expect ask(script, ["ore:5", "fuel:6"]).stdout == """
    In report.py, ore:5 and fuel:6 share 4 steps.

    Shared steps:
      line 1  PITS = \{"Norte": "north.csv", "Sur": "south.csv"}
      line 2  trips = 0
      line 3  for name in PITS.values():
      line 4      trips += len(open(name).readlines())

    Shared inputs:
      file             line 4  north.csv
      file             line 4  south.csv
      fixed in script  line 1  PITS = \{"Norte": "north.csv", "Sur": "south.csv"}

    Steps only for ore:5:
      line 5  ore = trips * 290

    Inputs only for ore:5: none

    Steps only for fuel:6:
      line 6  fuel = trips * 41

    Inputs only for fuel:6: none

    """
}
