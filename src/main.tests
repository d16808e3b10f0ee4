// Tests of the command line. What the commands save is tested in saving.tests.
import server/scenarios { CommandResult, main_host, run_command }
import ./dealing { Handout }
import ./tool { with_tool }

// What each command prints

test "`sheet` prints the puzzle that was asked for" with scenarios {
  with_tool(() => {
    printed = run_command("sheet medium 7")
    expect printed.exit_code == 0 and printed.stderr == ""
    expect printed.stdout == sheet.draw(make_puzzle(:medium, 7).stack, "7 (medium)").xml()
  })
}

test "`key` prints the key to the same puzzle" with scenarios {
  with_tool(() => {
    printed = run_command("key medium 7")
    expect printed.exit_code == 0 and printed.stderr == ""
    expect printed.stdout == key.draw(make_puzzle(:medium, 7), "7 (medium)").xml()
  })
}

test "`class` prints a line for each puzzle, in dealing order" with scenarios {
  with_tool(() => {
    list = """
      example, medium 42: take D; A tips q right, p right; B tips q right; C tips s left
      student 1, medium 41: take D; A tips q right, p right; B tips q right, p right; C tips s left, r left
      student 1, easy 41: take C; A tips r right, q right; B tips q left
      student 1, hard 41: take D; A tips s right, q right, p right; B tips q right, p right; C tips u right, t right; E tips u left, t left, q left, p left
      student 1, easy 42: take A; B tips q right; C tips q left
      student 1, medium 43: take A; B tips t right, s right; C tips s left, r left; D tips q left, p left
      student 1, easy 43: take B; A tips q right, p right; C tips r left, q left

      """
    expect run_command(
      "class medium easy hard easy medium easy --students 1 --out set --first 41 --example 42"
    ) == CommandResult { stdout: list }
  })
}

fn expect_list_of(set: [Handout], arguments: Str) {
  expect run_command("class {arguments}") == CommandResult { stdout: class_set.marking_list(set) }
}

// Who gets which number is tested in dealing.tests, and each puzzle's line in class_set.tests.
test "`class` deals the set that its levels and options ask for" with scenarios {
  with_tool(() => {
    last = Int.max_value()
    expect_list_of(deal([:easy, :medium, :hard], 2, 1), "easy medium hard --students 2 --out set")
    expect_list_of(
      deal([:easy, :hard, :easy], 2, 11),
      "easy hard easy --students 2 -o set --first 11",
    )
    expect_list_of(
      deal([:medium, :easy], 1, last),
      "medium easy --students 1 -o set --first {last}",
    )
    expect_list_of(
      deal([:hard, :easy], 2, 11, example: 2),
      "hard easy --students 2 -o set --first 11 --example 2",
    )
    expect_list_of(
      deal([:easy], 3, 5252, example: 7),
      "easy --example 7 --students 3 --out set --first 5252",
    )
    expect_list_of(
      deal([:medium, :easy], 1, 1, example: last),
      "medium easy --students 1 --out set --example {last}",
    )
  })
}

// Wrong command lines

// The command exits with 2 and says why. It prints nothing else, and doesn't even make its folder.
fn expect_wrong(arguments: Str, reason: Str) {
  printed = run_command(arguments)
  expect printed.exit_code == 2 and printed.stdout == "" and printed.stderr.contains(reason)
  expect not main_host().run_function(() => {
    io.exists("set") catch e { panic("the folder can't be looked for: {e}") }
  })
}

test "a wrong `sheet`, `key` or `save` line is refused" with scenarios {
  with_tool(() => {
    for (arguments, reason) in [
      ("sheet", "LEVEL"),
      ("sheet easy", "NUMBER"),
      ("sheet tricky 1", "LEVEL"),
      ("sheet easy 0", "NUMBER"),
      ("sheet easy x", "NUMBER"),
      ("sheet easy 1 --example 900", "--example"),
      ("key easy 0", "NUMBER"),
      ("key easy 1 --example 900", "--example"),
      ("save easy", "--out"),
      ("save easy -o set --count 0", "--count"),
      ("save easy -o set --first 9223372036854775807 --count 2", "too large"),
      ("save easy --out set --example 900", "--example"),
    ] {
      expect_wrong(arguments, reason)
    }
  })
}

test "a wrong `class` line is refused" with scenarios {
  with_tool(() => {
    for (arguments, reason) in [
      ("easy easy --students 1 --out set --first 9223372036854775807", "too large"),
      ("easy --students 1 --out set --first 9223372036854775807 --example 90", "too large"),
      ("easy --students 160 --out set --first 9223372036854775648", "too large"),
      ("easy --students 201 --out set", "students"),
      ("easy --students 0 --out set", "students"),
      ("easy --out set", "students"),
      ("easy --students 1", "--out"),
      ("easy --students 1 --out set --first 0", "--first"),
      ("--students 1 --out set", "LEVEL"),
      ("easy tricky --students 1 --out set", "LEVEL"),
      ("easy easy easy easy easy easy easy --students 1 --out set", "1 to 6"),
      ("medium easy hard easy medium easy hard --students 1 --out set", "LEVEL"),
      ("easy --students 2 --out set --example 0", "example"),
      ("easy --students 2 --out set --example 9223372036854775808", "example"),
      ("easy --students 2 --out set --example x", "example"),
      ("easy --students 2 --out set --example", "example"),
    ] {
      expect_wrong("class {arguments}", reason)
    }
  })
}

// The help

test "the help says that `class` needs 1 to 6 levels" with scenarios {
  with_tool(() => {
    help = run_command(each("--help", "class --help")).stdout
    expect help.contains(" LEVEL...") and not help.contains("[LEVEL")
    expect help.contains("1 to 6 levels")
  })
}

test "each command runs without all that its help shows as optional" with scenarios {
  with_tool(() => {
    command = each("sheet", "key", "save", "class")
    lines = run_command("{command} --help").stdout.lines()
    var words = lines[0].trim_prefix("usage: which-box-can-go ")
      .words()
      .filter(word => not word.starts_with("["))
      .map(word => word.trim_suffix("...").replace("LEVEL", "easy").replace("NUMBER", "1"))
    for line in lines {
      if line.contains("(required)") {
        words.push("{line.words().first_where(word => word.starts_with("--")) else never} 1")
      }
    }

    printed = run_command(words.join(" "))
    expect printed.stderr == "" and printed.exit_code == 0
  })
}

test "`class --help` describes --example" with scenarios {
  with_tool(() => {
    help = run_command("class --help").stdout
    expect help.contains("--example NUMBER") and help.contains("worked example")
  })
}
