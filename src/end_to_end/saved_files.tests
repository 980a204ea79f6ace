// Which of the files that a script saves are listed as inputs.
import server/scenarios
import ../main { ask }

test "the report that ExcelWriter saves isn't an input" with scenarios {
  script = """
    import pandas as pd
    trips = pd.read_csv("trips.csv")
    with pd.ExcelWriter("informe.xlsx") as book:
        trips.to_excel(book, sheet_name="Viajes")
    ore = trips["t"].sum()
    """

  expect ask(script, ["ore:5"]).stdout == """
    # Where ore comes from
    #
    # Its value after line 5 of report.py needs 5 of the 5 statements.
    #
    # Inputs:
    #   file  line 2  trips.csv
    #
    # Unknown calls, assumed to change what they receive:
    #   line 4  trips.to_excel
    #   line 5  (...).sum
    #
    # Warning: running this may change or delete files (line 3).

    import pandas as pd  # line 1
    trips = pd.read_csv("trips.csv")  # line 2
    with pd.ExcelWriter("informe.xlsx") as book:  # line 3
        trips.to_excel(book, sheet_name="Viajes")  # line 4
    ore = trips["t"].sum()  # line 5 <- ore

    """
}

test "a saved chart or table isn't an input" with scenarios {
  script = """
    import pandas as pd
    trips = pd.read_csv("trips.csv")
    chart = trips.plot()
    chart.figure.savefig("grafico.png")
    trips.to_html(buf="tabla.html")
    ore = trips["t"].sum()
    """

  expect ask(script, ["ore:6"]).stdout == """
    # Where ore comes from
    #
    # Its value after line 6 of report.py needs 6 of the 6 statements.
    #
    # Inputs:
    #   file  line 2  trips.csv
    #
    # Unknown calls, assumed to change what they receive:
    #   line 3  trips.plot
    #   line 4  chart.figure.savefig
    #   line 5  trips.to_html
    #   line 6  (...).sum
    #
    # Warning: running this may change or delete files (line 4, line 5).

    import pandas as pd  # line 1
    trips = pd.read_csv("trips.csv")  # line 2
    chart = trips.plot()  # line 3
    chart.figure.savefig("grafico.png")  # line 4
    trips.to_html(buf="tabla.html")  # line 5
    ore = trips["t"].sum()  # line 6 <- ore

    """
}

test "no call is listed in place of a saved file" with scenarios {
  script = """
    import pandas as pd
    MONTH = "enero"
    trips = pd.read_csv("trips.csv")
    book = pd.ExcelWriter(f"informe_\{MONTH}.xlsx", engine="openpyxl")
    trips.to_excel(book)
    book.close()
    ore = trips["t"].sum()
    """

  expect ask(script, ["ore:7"]).stdout == """
    # Where ore comes from
    #
    # Its value after line 7 of report.py needs 7 of the 7 statements.
    #
    # Inputs:
    #   file             line 3  trips.csv
    #   fixed in script  line 2  MONTH = "enero"
    #
    # Unknown calls, assumed to change what they receive:
    #   line 5  trips.to_excel
    #   line 6  book.close
    #   line 7  (...).sum
    #
    # Warning: running this may change or delete files (line 4).

    import pandas as pd  # line 1
    MONTH = "enero"  # line 2
    trips = pd.read_csv("trips.csv")  # line 3
    book = pd.ExcelWriter(f"informe_\{MONTH}.xlsx", engine="openpyxl")  # line 4
    trips.to_excel(book)  # line 5
    book.close()  # line 6
    ore = trips["t"].sum()  # line 7 <- ore

    """
}

test "a saved file that's read back is listed where it's read" with scenarios {
  script = """
    import numpy as np
    grades = np.loadtxt("leyes.txt")
    np.savetxt("limpio.txt", grades * 0.97)
    clean = np.loadtxt("limpio.txt")
    """

  expect ask(script, ["clean:4"]).stdout == """
    # Where clean comes from
    #
    # Its value after line 4 of report.py needs 4 of the 4 statements.
    #
    # Inputs:
    #   file  line 2  leyes.txt
    #   file  line 4  limpio.txt
    #
    # Unknown calls, assumed to change what they receive:
    #   line 3  np.savetxt
    #
    # Warning: running this may change or delete files (line 3).

    import numpy as np  # line 1
    grades = np.loadtxt("leyes.txt")  # line 2
    np.savetxt("limpio.txt", grades * 0.97)  # line 3
    clean = np.loadtxt("limpio.txt")  # line 4 <- clean

    """
}

test "a workbook that's added to is an input" with scenarios {
  script = """
    import pandas as pd
    with pd.ExcelWriter("acum.xlsx", mode="a") as book:
        months = len(book.sheets)
    """

  expect ask(script, ["months:3"]).stdout == """
    # Where months comes from
    #
    # Its value after line 3 of report.py needs 3 of the 3 statements.
    #
    # Inputs:
    #   file            line 2  acum.xlsx
    #   from elsewhere  line 2  pandas.ExcelWriter()
    #
    # Warning: running this may change or delete files (line 2).

    import pandas as pd  # line 1
    with pd.ExcelWriter("acum.xlsx", mode="a") as book:  # line 2
        months = len(book.sheets)  # line 3 <- months

    """
}

test "a to_csv that appends doesn't list its file" with scenarios {
  script = """
    import pandas as pd
    trips = pd.read_csv("trips.csv")
    trips.to_csv("acum.csv", mode="a", header=False)
    print(trips["wet_t"].sum())
    """

  expect ask(script, ["4"]).stdout == """
    # Where trips["wet_t"].sum() comes from
    #
    # Its value after line 4 of report.py needs 4 of the 4 statements.
    #
    # Inputs:
    #   file  line 2  trips.csv
    #
    # Unknown calls, assumed to change what they receive:
    #   line 3  trips.to_csv
    #   line 4  (...).sum
    #
    # Warning: running this may change or delete files (line 3).

    import pandas as pd  # line 1
    trips = pd.read_csv("trips.csv")  # line 2
    trips.to_csv("acum.csv", mode="a", header=False)  # line 3
    print(trips["wet_t"].sum())  # line 4 <- trips["wet_t"].sum()

    """
}

test "a file that to_csv appends to is listed where it's read back" with scenarios {
  script = """
    import pandas as pd
    trips = pd.read_csv("trips.csv")
    trips.to_csv("acum.csv", mode="a", header=False)
    year = pd.read_csv("acum.csv")
    print(year["wet_t"].sum())
    """

  expect ask(script, ["5"]).stdout == """
    # Where year["wet_t"].sum() comes from
    #
    # Its value after line 5 of report.py needs 5 of the 5 statements.
    #
    # Inputs:
    #   file  line 2  trips.csv
    #   file  line 4  acum.csv
    #
    # Unknown calls, assumed to change what they receive:
    #   line 3  trips.to_csv
    #   line 5  (...).sum
    #
    # Warning: running this may change or delete files (line 3).

    import pandas as pd  # line 1
    trips = pd.read_csv("trips.csv")  # line 2
    trips.to_csv("acum.csv", mode="a", header=False)  # line 3
    year = pd.read_csv("acum.csv")  # line 4
    print(year["wet_t"].sum())  # line 5 <- year["wet_t"].sum()

    """
}
