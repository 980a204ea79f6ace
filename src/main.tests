// These tests run the real main on a simulated machine.
import server/scenarios { CommandResult, run_command }

test "a script is read" with scenarios {
  scenarios.run(main, autostart: false, files: [("in.py", "a = 1\nb = 2\n")], () => {
    expect run_command("in.py") == CommandResult { stdout: "2 statements\n" }
  })
}
