// These tests run the real main on a simulated machine.
import server/scenarios { CommandResult, check_concurrent, read_file, run_command, write_file }

fn with_tool(scene: fn()) { scenarios.run(main, autostart: false, scene) }

test "`sheet` prints the puzzle that was asked for" with scenarios {
  with_tool(() => {
    printed = run_command("sheet medium 7")
    expect printed.exit_code == 0 and printed.stderr == ""
    expect printed.stdout == sheet.draw(make_puzzle(:medium, 7).stack, "7 (medium)").xml()
  })
}

test "`key` prints the key to the same puzzle" with scenarios {
  with_tool(() => {
    printed = run_command("key medium 7")
    expect printed.exit_code == 0 and printed.stderr == ""
    expect printed.stdout == key.draw(make_puzzle(:medium, 7), "7 (medium)").xml()
  })
}

test "a wrong command line prints nothing, and exits with 2" with scenarios {
  with_tool(() => {
    for arguments in [
      "sheet",
      "sheet easy",
      "sheet tricky 1",
      "sheet easy 0",
      "sheet easy x",
      "save easy",
      "save easy -o class --count 0",
      "save easy -o class --first 9223372036854775807 --count 2",
    ] {
      printed = run_command(arguments)
      expect printed.exit_code == 2 and printed.stdout == "" and printed.stderr != ""
    }
  })
}

test "`save` writes the same pages that `sheet` and `key` print, and no others" with scenarios {
  with_tool(() => {
    expect run_command("save easy -o class/week --first 4 --count 2") == CommandResult {}
    for page in ["sheet", "key"] {
      for number in 4..=5 {
        expect read_file("class/week/easy-{number}-{page}.svg")
          == run_command("{page} easy {number}").stdout
      }

      expect read_file("class/week/easy-3-{page}.svg") is none
      expect read_file("class/week/easy-6-{page}.svg") is none
    }
  })
}

test "the largest number is a puzzle too" with scenarios {
  with_tool(() => {
    expect run_command("save easy -o class --first 9223372036854775807") == CommandResult {}
    expect read_file("class/easy-9223372036854775807-sheet.svg") is not none
  })
}

test "a page that can't be saved is reported, and leaves no sheet without its key" with scenarios {
  with_tool(() => {
    write_file("class/easy-1-key.svg/in-the-way", "")
    printed = run_command("save easy -o class")
    expect printed.exit_code == 1 and printed.stderr.contains("easy-1-key.svg")
    expect printed.stderr.starts_with("which-box-can-go: ")
    expect read_file("class/easy-1-sheet.svg") is none
  })
}

test "a batch stops at the first page that can't be saved, and keeps the rest" with scenarios {
  with_tool(() => {
    write_file("class/easy-2-sheet.svg/in-the-way", "")
    printed = run_command("save easy -o class --count 3")
    expect printed.exit_code == 1 and printed.stdout == ""
    expect printed.stderr.contains("easy-2-sheet.svg")
    expect read_file("class/easy-1-sheet.svg") == run_command("sheet easy 1").stdout
    expect read_file("class/easy-2-key.svg") == run_command("key easy 2").stdout
    expect read_file("class/easy-3-key.svg") is none
  })
}

test "`save` replaces old pages of the same names" with scenarios {
  with_tool(() => {
    page = each("sheet", "key")
    write_file("class/easy-1-{page}.svg", "an old page")
    expect run_command("save easy -o class") == CommandResult {}
    expect read_file("class/easy-1-{page}.svg") == run_command("{page} easy 1").stdout
  })
}

test "two runs can save to one folder at once" with scenarios {
  with_tool(() => check_concurrent("save easy -o class", "save easy -o class --count 2"))
}
