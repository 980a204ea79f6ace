// The warning that a shortened script may change or delete files.
import server/scenarios
import ../main { ask }

test "the heading warns of the kept statements that may change files" with scenarios {
  script = """
    import glob, json, shutil
    shutil.rmtree("old")
    acum = json.load(open("acum.json"))
    with open("acum.json", "w") as out:
        acum["t"] += len(glob.glob("*/*.csv"))
        json.dump(acum, out)
    with open("report.txt", "w") as out:
        print(acum["t"], file=out)
    """

  expect ask(script, ["8"]).stdout == """
    # Where acum["t"] comes from
    #
    # Its value after line 8 of report.py needs 5 of the 8 statements.
    #
    # Inputs:
    #   file            line 3  acum.json
    #   folder listing  line 5  */*.csv
    #
    # Unknown calls, assumed to change what they receive:
    #   line 2  shutil.rmtree
    #
    # Warning: running this may change or delete files (line 2, line 4).

    import glob, json, shutil  # line 1
    shutil.rmtree("old")  # line 2
    acum = json.load(open("acum.json"))  # line 3
    with open("acum.json", "w") as out:  # line 4
        acum["t"] += len(glob.glob("*/*.csv"))  # line 5
    pass  # line 8 <- acum["t"]

    """
}

test "two figures' lists get no warning" with scenarios {
  script = "a = open('a.txt', 'w')\nb = a.write('5')"
  expect ask(script, ["b:2"]).stdout.contains("Warning")
  compared = ask(script, ["a:1", "b:2"]).stdout
  expect compared.contains("share 1 step") and not compared.contains("Warning")
}
