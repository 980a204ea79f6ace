// These tests run the real main on a simulated machine. Those here are about the command line and
// the output file. end_to_end/ has a file for each other subject.
import shlex
import server/scenarios { CommandResult, read_file, run_command }

const source = "ore = 900  # t\nmoly = 2\ncopper = ore * 0.01\nboth = copper + moly\n"

const shortened = """
  # Where copper comes from
  #
  # Its value after line 4 of in.py needs 2 of the 4 statements.
  #
  # Inputs:
  #   fixed in script  line 1  ore = 900

  ore = 900  # line 1: t
  copper = ore * 0.01  # line 3
  pass  # line 4 <- copper

  """

pub const kpi_report = """
  import csv
  MOISTURE = 0.03
  PRICE = 1.15
  kpi = \{}
  kpi["ore"] = 0
  for trip in csv.DictReader(open("trips.csv")):
      kpi["ore"] += float(trip["wet_t"]) * (1 - MOISTURE)
  fills = list(csv.DictReader(open("diesel.csv")))
  kpi["litres"] = sum(float(fill["l"]) for fill in fills)
  print(f"Ore: \{kpi['ore']:,.0f} t, diesel: US$ \{kpi['litres'] * PRICE:,.0f}")
  """

pub const cost_report = """
  MOISTURE = 0.03
  PRICE = 1.15
  def dry(wet):
      return wet * (1 - MOISTURE)
  def cost(litres):
      return litres * PRICE
  loads = [300, 280, 310]
  litres = 400
  print(cost(litres))
  """

pub fn with_tool(scene: fn()) {
  files = [
    ("in.py", source),
    ("checked.py", "x = []\nassert x\nlab.show(x)\nx\n"),
    ("else.py", "if a:\n  b = 1\nelse:\n  b = 2\nb\n"),
    ("pits.py", "a = open(north / 'trips.csv')\nb = open(south / 'trips.csv')\nc = a, b\n"),
    ("bad.py", "a = 1\nb = )\n"),
    ("coding=ascii", "año = 1\n"),
  ]
  scenarios.run(main, autostart: false, files: files.map(x => (x.0, x.1.bytes)), scene)
}

// Runs the command on one script, which is called report.py.
pub fn ask(script: Str, arguments: [Str]) -> CommandResult {
  var answered = CommandResult {}
  scenarios.run(main, autostart: false, files: [("report.py", script.bytes)], () => {
    answered = run_command("report.py {shlex.join(arguments)}")
  })

  answered
}

pub fn refusal(exit_code: u8, message: Str) -> CommandResult {
  CommandResult { exit_code, stderr: "wherefrom: {message}\n" }
}

test "the shortened script is printed or saved" with scenarios {
  with_tool(() => {
    expect run_command("in.py copper:4") == CommandResult { stdout: shortened }
    expect run_command("in.py copper:4 -o out.py") == CommandResult {}
    expect read_file("out.py") == shortened
    expect run_command("./coding=ascii año:1").stdout.contains("año = 1")
  })
}

test "the script is never overwritten" with scenarios {
  with_tool(() => {
    expect run_command("in.py copper:4 -o ./in.py")
      == refusal(2, "--out would overwrite the script")
    expect read_file("in.py") == source
  })
}

test "each mistake has a message and an exit code" with scenarios {
  with_tool(() => {
    expect run_command("bad.py a:1") == refusal(1, "bad.py, line 2: unmatched ')'")
    expect run_command("in.py ore:5") == refusal(1, "ore:5: there's no statement on that line")
    expect run_command("in.py moly:1")
      == refusal(1, "moly:1: no variable of that name has a value on that line")
    expect run_command("gone.py a:1") == refusal(2, `"gone.py": no such file or folder`)
    expect run_command("in.py ore:1 -o gone/out.py").exit_code == 3
    no_line = run_command("in.py copper")
    expect no_line.exit_code == 2 and no_line.stderr.contains("as in tonnage:120")
  })
}

test "two figures' steps and inputs are sorted into shared and not" with scenarios {
  with_tool(() => {
    expect run_command("in.py copper:3 both:4").stdout == """
      In in.py, copper:3 and both:4 share 2 steps.

      Shared steps:
        line 1  ore = 900
        line 3  copper = ore * 0.01

      Shared inputs:
        fixed in script  line 1  ore = 900

      Steps only for copper:3: none

      Inputs only for copper:3: none

      Steps only for both:4:
        line 2  moly = 2
        line 4  both = copper + moly

      Inputs only for both:4:
        fixed in script  line 2  moly = 2

      """

    expect run_command("in.py ore:1 moly:2").stdout.contains("Shared steps: none")
    expect run_command("else.py b:5 b:5").stdout.contains("b = 1\n          else:\n  line 4")
    expect run_command("in.py ore:1 moly:1").exit_code == 1
  })
}

test "two files whose names end alike aren't taken for one input" with scenarios {
  with_tool(() => {
    expect run_command("pits.py a:1 b:2").stdout.contains("Shared inputs: none")
    expect run_command("pits.py a:1 b:2").stdout
      .contains("Inputs for b:2 that may or may not be shared:\n  file  line 2  ")
    expect run_command("pits.py c:3").stdout.count("...trips.csv") == 2
  })
}

test "the options shorten the script" with scenarios {
  with_tool(() => {
    expect run_command("checked.py x:4").stdout.contains("needs 3 of")
    expect run_command("checked.py x:4").stdout.contains("#   line 3  lab.show\n")
    expect run_command("checked.py x:4 --no-checks").stdout.contains("needs 2 of")
    expect run_command("checked.py x:4 --no-checks --read-only show").stdout.contains("needs 1 of")
  })
}

test "a formula that starts with a minus sign follows -- or a space" with scenarios {
  answered = ask(cost_report, ["--", "-litres:9"])
  expect answered.stdout.starts_with("# Where -litres comes from\n")
  expect ask(cost_report, [" -litres:9"]) == answered
}

test "a dictionary of rows keeps the step that cleaned its keys" with scenarios {
  script = """
    import csv
    rows = list(csv.reader(open("fleet.csv")))
    for row in rows:
        row[0] = row[0].upper()
    waste = 280
    fleet = len(dict(rows))
    """

  expect ask(script, ["fleet:6"]).stdout == """
    # Where fleet comes from
    #
    # Its value after line 6 of report.py needs 5 of the 6 statements.
    #
    # Inputs:
    #   file  line 2  fleet.csv

    import csv  # line 1
    rows = list(csv.reader(open("fleet.csv")))  # line 2
    for row in rows:  # line 3
        row[0] = row[0].upper()  # line 4
    fleet = len(dict(rows))  # line 6 <- fleet

    """
}

test "a change of folder is kept for a library that opens its own file" with scenarios {
  script = """
    import os
    import plant
    os.chdir("enero")
    n = len(plant.load())
    os.chdir("..")
    """

  expect ask(script, ["n:4"]).stdout == """
    # Where n comes from
    #
    # Its value after line 4 of report.py needs 4 of the 5 statements.
    #
    # Inputs:
    #   from elsewhere  line 4  plant.load()
    #
    # Unknown calls, assumed to change what they receive:
    #   line 3  os.chdir

    import os  # line 1
    import plant  # line 2
    os.chdir("enero")  # line 3
    n = len(plant.load())  # line 4 <- n

    """
}

test "a list that's cut with a named slice keeps its changes" with scenarios {
  script = """
    WEEK = slice(0, 2)
    days = [\{"t": 10}, \{"t": 20}, \{"t": 30}]
    for day in days[WEEK]:
        day["t"] *= 0.5
    x = sum(day["t"] for day in days)
    """

  expect ask(script, ["x:5"]).stdout == """
    # Where x comes from
    #
    # Its value after line 5 of report.py needs 5 of the 5 statements.
    #
    # Inputs:
    #   fixed in script  line 2  days = [\{"t": 10}, \{"t": 20}, \{"t": 30}]

    WEEK = slice(0, 2)  # line 1
    days = [\{"t": 10}, \{"t": 20}, \{"t": 30}]  # line 2
    for day in days[WEEK]:  # line 3
        day["t"] *= 0.5  # line 4
    x = sum(day["t"] for day in days)  # line 5 <- x

    """
}

test "two files whose names are in one list may or may not be shared" with scenarios {
  script = """
    FILES = ["north.csv", "south.csv"]
    y = len(open(FILES[0]).readlines())
    x = len(open(FILES[1]).readlines())
    """

  expect ask(script, ["y:2", "x:3"]).stdout == """
    In report.py, y:2 and x:3 share 1 step.

    Shared steps:
      line 1  FILES = ["north.csv", "south.csv"]

    Shared inputs:
      fixed in script  line 1  FILES = ["north.csv", "south.csv"]

    Steps only for y:2:
      line 2  y = len(open(FILES[0]).readlines())

    Inputs only for y:2: none

    Inputs for y:2 that may or may not be shared:
      file  line 2  north.csv
      file  line 2  south.csv

    Steps only for x:3:
      line 3  x = len(open(FILES[1]).readlines())

    Inputs only for x:3: none

    Inputs for x:3 that may or may not be shared:
      file  line 3  north.csv
      file  line 3  south.csv

    """
}

test "a seed is kept for a draw from scipy" with scenarios {
  script = """
    import numpy
    import scipy.stats
    numpy.random.seed(1)
    t = scipy.stats.norm.rvs()
    """

  expect ask(script, ["t:4"]).stdout == """
    # Where t comes from
    #
    # Its value after line 4 of report.py needs 4 of the 4 statements.
    #
    # Inputs:
    #   random numbers  line 3  numpy.random.seed()
    #   random numbers  line 4  scipy.stats.norm.rvs()
    #
    # Unknown calls, assumed to change what they receive:
    #   line 3  numpy.random.seed

    import numpy  # line 1
    import scipy.stats  # line 2
    numpy.random.seed(1)  # line 3
    t = scipy.stats.norm.rvs()  # line 4 <- t

    """
}

test "a formula that starts with -o isn't taken for the output file" with scenarios {
  with_tool(() => {
    refused = run_command("in.py ore:2 -ore:2")
    expect refused.exit_code == 2 and refused.stdout == "" and refused.stderr.contains("put --")
    expect read_file("re:2") is none
  })
}

test "no formula that starts with a minus sign writes a file" with scenarios {
  with_tool(() => {
    for formula in ["-ore:4", "-ore / 2:04", "-ore[:1]:4", "-moly:4", "--ore:4"] {
      typed = shlex.join([formula])
      for around in ["in.py $", "in.py $ ore:1", "$ in.py --list", "in.py ore:1 -o out.py $ --"] {
        refused = run_command(around.replace("$", typed))
        expect refused.exit_code == 2 and refused.stdout == ""
        expect read_file("./{formula[2..]}") is none and read_file("out.py") is none
      }

      expect run_command("in.py ore:1 -- {typed}").stdout.starts_with("In in.py, ore:1 and -")
    }
  })
}

test "an output file can still be named like a figure" with scenarios {
  option = each("-o re:2", "--out re:2", "--out=re:2", "-ore:2.py", "-ore:")
  with_tool(() => {
    expect run_command("in.py copper:4 {option}") == CommandResult {}
    expect read_file("re:{option.cut(':').1 else ""}") == shortened
  })
}

test "two figures from that loop share just those files" with scenarios {
  script = """
    PITS = \{"Norte": "north.csv", "Sur": "south.csv"}
    trips = 0
    for name in PITS.values():
        trips += len(open(name).readlines())
    ore = trips * 290
    fuel = trips * 41
    """

  expect ask(script, ["ore:5", "fuel:6"]).stdout == """
    In report.py, ore:5 and fuel:6 share 4 steps.

    Shared steps:
      line 1  PITS = \{"Norte": "north.csv", "Sur": "south.csv"}
      line 2  trips = 0
      line 3  for name in PITS.values():
      line 4      trips += len(open(name).readlines())

    Shared inputs:
      file             line 4  north.csv
      file             line 4  south.csv
      fixed in script  line 1  PITS = \{"Norte": "north.csv", "Sur": "south.csv"}

    Steps only for ore:5:
      line 5  ore = trips * 290

    Inputs only for ore:5: none

    Steps only for fuel:6:
      line 6  fuel = trips * 41

    Inputs only for fuel:6: none

    """
}
