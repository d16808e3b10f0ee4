// These tests run the real main on a simulated machine.
import server/scenarios { run_command }

fn with_tool(scene: fn()) { scenarios.run(main, autostart: false, scene) }

test "`sheet` prints the puzzle that was asked for" with scenarios {
  with_tool(() => {
    printed = run_command("sheet medium 7")
    expect printed.exit_code == 0 and printed.stderr == ""
    expect printed.stdout == sheet.draw(make_puzzle(:medium, 7).stack, "7 (medium)")
  })
}

test "`key` prints the key to the same puzzle" with scenarios {
  with_tool(() => {
    printed = run_command("key medium 7")
    expect printed.exit_code == 0 and printed.stderr == ""
    expect printed.stdout == key.draw(make_puzzle(:medium, 7), "7 (medium)")
  })
}

test "a wrong command line prints nothing, and exits with 2" with scenarios {
  with_tool(() => {
    for arguments in ["sheet", "sheet easy", "sheet tricky 1", "sheet easy 0", "sheet easy x"] {
      printed = run_command(arguments)
      expect printed.exit_code == 2 and printed.stdout == "" and printed.stderr != ""
    }
  })
}
