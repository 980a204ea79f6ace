// These tests run the real main on a simulated machine. Those here are about the command line and
// the output file. end_to_end/ has a file for each other subject.
import shlex
import server/scenarios { CommandResult, read_file, run_command }

const source = "ore = 900  # t\nmoly = 2\ncopper = ore * 0.01\nboth = copper + moly\n"

const shortened = """
  # Where copper comes from
  #
  # Its value after line 4 of in.py needs 2 of the 4 statements.
  #
  # Inputs:
  #   fixed in script  line 1  ore = 900

  ore = 900  # line 1: t
  copper = ore * 0.01  # line 3
  pass  # line 4 <- copper

  """

pub const kpi_report = """
  import csv
  MOISTURE = 0.03
  PRICE = 1.15
  kpi = \{}
  kpi["ore"] = 0
  for trip in csv.DictReader(open("trips.csv")):
      kpi["ore"] += float(trip["wet_t"]) * (1 - MOISTURE)
  fills = list(csv.DictReader(open("diesel.csv")))
  kpi["litres"] = sum(float(fill["l"]) for fill in fills)
  print(f"Ore: \{kpi['ore']:,.0f} t, diesel: US$ \{kpi['litres'] * PRICE:,.0f}")
  """

pub const cost_report = """
  MOISTURE = 0.03
  PRICE = 1.15
  def dry(wet):
      return wet * (1 - MOISTURE)
  def cost(litres):
      return litres * PRICE
  loads = [300, 280, 310]
  litres = 400
  print(cost(litres))
  """

pub fn with_tool(scene: fn()) {
  files = [
    ("in.py", source),
    ("checked.py", "x = []\nassert x\nlab.show(x)\nx\n"),
    ("else.py", "if a:\n  b = 1\nelse:\n  b = 2\nb\n"),
    ("pits.py", "a = open(north / 'trips.csv')\nb = open(south / 'trips.csv')\nc = a, b\n"),
    ("bad.py", "a = 1\nb = )\n"),
    ("coding=ascii", "año = 1\n"),
  ]
  scenarios.run(main, autostart: false, files: files.map(x => (x.0, x.1.bytes)), scene)
}

// Runs the command on one script, which is called report.py.
pub fn ask(script: Str, arguments: [Str]) -> CommandResult {
  var answered = CommandResult {}
  scenarios.run(main, autostart: false, files: [("report.py", script.bytes)], () => {
    answered = run_command("report.py {shlex.join(arguments)}")
  })

  answered
}

pub fn refusal(exit_code: u8, message: Str) -> CommandResult {
  CommandResult { exit_code, stderr: "wherefrom: {message}\n" }
}

test "the shortened script is printed or saved" with scenarios {
  with_tool(() => {
    expect run_command("in.py copper:4") == CommandResult { stdout: shortened }
    expect run_command("in.py copper:4 -o out.py") == CommandResult {}
    expect read_file("out.py") == shortened
    expect run_command("./coding=ascii año:1").stdout.contains("año = 1")
  })
}

test "-o saves just what would be printed" with scenarios {
  files = [("report.py", "wet = 600\nore = wet * 0.97\n".bytes)]
  scenarios.run(main, autostart: false, files: files, () => {
    expect run_command("report.py ore:2 -o short.py") == CommandResult {}
    expect read_file("short.py") == run_command("report.py ore:2").stdout
  })
}

test "the script is never overwritten" with scenarios {
  with_tool(() => {
    expect run_command("in.py copper:4 -o ./in.py")
      == refusal(2, "--out would overwrite the script")
    expect read_file("in.py") == source
  })
}

test "an output file can still be named like a figure" with scenarios {
  option = each("-o re:2", "--out re:2", "--out=re:2", "-ore:2.py", "-ore:")
  with_tool(() => {
    expect run_command("in.py copper:4 {option}") == CommandResult {}
    expect read_file("re:{option.cut(':').1 else ""}") == shortened
  })
}

test "each mistake has a message and an exit code" with scenarios {
  with_tool(() => {
    expect run_command("bad.py a:1") == refusal(1, "bad.py, line 2: unmatched ')'")
    expect run_command("in.py ore:5") == refusal(1, "ore:5: there's no statement on that line")
    expect run_command("in.py moly:1")
      == refusal(1, "moly:1: no variable of that name has a value on that line")
    expect run_command("gone.py a:1") == refusal(2, `"gone.py": no such file or folder`)
    expect run_command("in.py ore:1 -o gone/out.py").exit_code == 3
    no_line = run_command("in.py copper")
    expect no_line.exit_code == 2 and no_line.stderr.contains("as in tonnage:120")
  })
}

test "a mistake in the script is refused, even after the figure's line" with scenarios {
  expect ask("ore = 590\nif ore > 500\n    print(ore)\n", ["ore:1"])
    == refusal(1, "report.py, line 2: expected ':'")
}

test "a formula that starts with a minus sign follows -- or a space" with scenarios {
  answered = ask(cost_report, ["--", "-litres:9"])
  expect answered.stdout.starts_with("# Where -litres comes from\n")
  expect ask(cost_report, [" -litres:9"]) == answered
}

test "a negated figure keeps its sign in the heading and the mark" with scenarios {
  script = """
    plan = 600
    ore = 590
    waste = 80
    loss = plan - ore
    """

  expect ask(script, ["--", "-loss:4"]).stdout == """
    # Where -loss comes from
    #
    # Its value after line 4 of report.py needs 3 of the 4 statements.
    #
    # Inputs:
    #   fixed in script  line 1  plan = 600
    #   fixed in script  line 2  ore = 590

    plan = 600  # line 1
    ore = 590  # line 2
    loss = plan - ore  # line 4 <- -loss

    """
}

test "a formula that starts with -o isn't taken for the output file" with scenarios {
  with_tool(() => {
    refused = run_command("in.py ore:2 -ore:2")
    expect refused.exit_code == 2 and refused.stdout == "" and refused.stderr.contains("put --")
    expect read_file("re:2") is none
  })
}

test "no formula that starts with a minus sign writes a file" with scenarios {
  with_tool(() => {
    for formula in ["-ore:4", "-ore / 2:04", "-ore[:1]:4", "-moly:4", "--ore:4"] {
      typed = shlex.join([formula])
      for around in ["in.py $", "in.py $ ore:1", "$ in.py --list", "in.py ore:1 -o out.py $ --"] {
        refused = run_command(around.replace("$", typed))
        expect refused.exit_code == 2 and refused.stdout == ""
        expect read_file("./{formula[2..]}") is none and read_file("out.py") is none
      }

      expect run_command("in.py ore:1 -- {typed}").stdout.starts_with("In in.py, ore:1 and -")
    }
  })
}
