// A figure that's typed as a formula.
import server/scenarios
import ../main { ask, cost_report, kpi_report, refusal }

test "a formula needs only its own keys" with scenarios {
  expect ask(kpi_report, [`kpi["ore"]:10`]).stdout == """
    # Where kpi["ore"] comes from
    #
    # Its value after line 10 of report.py needs 6 of the 10 statements.
    #
    # Inputs:
    #   file             line 6  trips.csv
    #   fixed in script  line 2  MOISTURE = 0.03

    import csv  # line 1
    MOISTURE = 0.03  # line 2
    kpi = \{}  # line 4
    kpi["ore"] = 0  # line 5
    for trip in csv.DictReader(open("trips.csv")):  # line 6
        kpi["ore"] += float(trip["wet_t"]) * (1 - MOISTURE)  # line 7
    pass  # line 10 <- kpi["ore"]

    """
}

test "a formula brings its own helpers and inputs, and is shown as typed" with scenarios {
  expect ask(cost_report, [` dry(sum(loads[:2])) * float(open("grade.txt").read()) :9`]).stdout
    == """
      # Where dry(sum(loads[:2])) * float(open("grade.txt").read()) comes from
      #
      # Its value after line 9 of report.py needs 4 of the 9 statements.
      #
      # Inputs:
      #   file             line 9  grade.txt
      #   fixed in script  line 1  MOISTURE = 0.03
      #   fixed in script  line 7  loads = [300, 280, 310]

      MOISTURE = 0.03  # line 1
      def dry(wet):  # line 3
          return wet * (1 - MOISTURE)  # line 4
      loads = [300, 280, 310]  # line 7
      pass  # line 9 <- dry(sum(loads[:2])) * float(open("grade.txt").read())

      """
}

test "a bad formula is refused before anything else is looked at" with scenarios {
  expect ask(cost_report, ["(litres := 3):9"])
    == refusal(2, "(litres := 3):9: a formula can't hold :=")
  expect ask(cost_report, ["gone:99", "litres # l:9"])
    == refusal(2, "litres # l:9: a formula can't hold a comment")
  expect ask("a = (", ["litres +:9"]) == refusal(2, "litres +:9: invalid syntax")
  expect ask(cost_report, [" :9"]).exit_code == 2
}

test "a formula's variable that has no value is named" with scenarios {
  expect ask(cost_report, ["cost(liters) / 2:9"])
    == refusal(1, "cost(liters) / 2:9: the variable liters has no value on that line")
}
