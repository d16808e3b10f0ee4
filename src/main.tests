// Tests of the command line. What the commands save is tested in saving.tests.
import server/scenarios { CommandResult, main_host, run_command }
import ./tool { with_tool }

test "`sheet` prints the puzzle that was asked for" with scenarios {
  with_tool(() => {
    printed = run_command("sheet medium 7")
    expect printed.exit_code == 0 and printed.stderr == ""
    expect printed.stdout == sheet.draw(make_puzzle(:medium, 7).stack, "7 (medium)").xml()
  })
}

test "`key` prints the key to the same puzzle" with scenarios {
  with_tool(() => {
    printed = run_command("key medium 7")
    expect printed.exit_code == 0 and printed.stderr == ""
    expect printed.stdout == key.draw(make_puzzle(:medium, 7), "7 (medium)").xml()
  })
}

test "a wrong command line says why, saves and prints nothing, and exits with 2" with scenarios {
  with_tool(() => {
    for (arguments, reason) in [
      ("sheet", "LEVEL"),
      ("sheet easy", "NUMBER"),
      ("sheet tricky 1", "LEVEL"),
      ("sheet easy 0", "NUMBER"),
      ("sheet easy x", "NUMBER"),
      ("sheet easy 1 --example 900", "--example"),
      ("key easy 0", "NUMBER"),
      ("key easy 1 --example 900", "--example"),
      ("save easy", "--out"),
      ("save easy -o set --count 0", "--count"),
      ("save easy -o set --first 9223372036854775807 --count 2", "too large"),
      ("save easy --out set --example 900", "--example"),
    ] {
      printed = run_command(arguments)
      expect printed.exit_code == 2 and printed.stdout == "" and printed.stderr.contains(reason)
      expect not main_host().run_function(() => io.exists("set") catch _ { true })
    }
  })
}

fn expect_list(arguments: Str, list: Str) {
  expect run_command(arguments) == CommandResult { stdout: "{list}\n" }
}

test "`class` prints a line for each puzzle, in dealing order" with scenarios {
  with_tool(() => {
    expect_list(
      "class easy medium hard --students 2 --out set",
      """
        student 1, easy 1: take C; A tips q right, p right; B tips q left, p left
        student 1, medium 1: take B; A tips t right, s right, r right, q right; C tips q left; D tips r left, q left, p left
        student 1, hard 1: take C; A tips q right, p right; B tips s left; D tips u left, t left; E tips q left, p left
        student 2, easy 2: take A; B tips r left; C tips r left
        student 2, medium 2: take C; A tips q right, p right; B tips s left, r left; D tips q left
        student 2, hard 2: take A; B tips v right, u right, t right; C tips v left; D tips x right, w right, r left, q left, p left; E tips r left, q left, p left
        """,
    )
  })
}

test "a class can have six levels and an example" with scenarios {
  with_tool(() => {
    expect_list(
      "class medium easy hard easy medium easy --students 1 --out set --first 41 --example 42",
      """
        example, medium 42: take D; A tips q right, p right; B tips q right; C tips s left
        student 1, medium 41: take D; A tips q right, p right; B tips q right, p right; C tips s left, r left
        student 1, easy 41: take C; A tips r right, q right; B tips q left
        student 1, hard 41: take D; A tips s right, q right, p right; B tips q right, p right; C tips u right, t right; E tips u left, t left, q left, p left
        student 1, easy 42: take A; B tips q right; C tips q left
        student 1, medium 43: take A; B tips t right, s right; C tips s left, r left; D tips q left, p left
        student 1, easy 43: take B; A tips q right, p right; C tips r left, q left
        """,
    )
  })
}

test "a class's levels may repeat, and each counts up from --first" with scenarios {
  with_tool(() => {
    expect_list(
      "class easy hard easy --students 2 -o set --first 11",
      """
        student 1, easy 11: take A; B tips q left, p left; C tips q left, p left
        student 1, hard 11: take D; A tips q right, p right; B tips s left, r left, q right, p right; C tips u right, t right; E tips q left, p left
        student 1, easy 12: take A; B tips q right; C tips r left, q left
        student 2, easy 13: take A; B tips q right, p right; C tips q left, p left
        student 2, hard 12: take D; A tips t right, s right, q right, p right; B tips s left, r left; C tips v right; E tips v left
        student 2, easy 14: take C; A tips q right; B tips q right
        """,
    )
  })
}

test "`class` passes over a repeat of another student's puzzle" with scenarios {
  with_tool(() => {
    expect_list(
      "class easy --students 3 --out set --first 5252",
      """
        student 1, easy 5252: take C; A tips q right, p right; B tips q left, p left
        student 2, easy 5254: take B; A tips q right, p right; C tips q left, p left
        student 3, easy 5255: take A; B tips q right; C tips q left
        """,
    )
  })
}

test "`class` passes over a repeat of a student's own puzzle" with scenarios {
  with_tool(() => {
    expect_list(
      "class easy easy --students 2 --out set --first 42464",
      """
        student 1, easy 42464: take A; B tips q left, p left; C tips q left, p left
        student 1, easy 42466: take A; B tips q left; C tips q left, p left
        student 2, easy 42467: take B; A tips q right, p right; C tips q left, p left
        student 2, easy 42468: take A; B tips q left; C tips q left
        """,
    )
  })
}

test "each level of a class can use the largest number" with scenarios {
  with_tool(() => {
    expect_list(
      "class medium easy --students 1 --out set --first 9223372036854775807",
      """
        student 1, medium 9223372036854775807: take C; A tips r right, q right; B tips r right, q right; D tips q left, p left
        student 1, easy 9223372036854775807: take A; B tips q left, p left; C tips q left, p left
        """,
    )
  })
}

test "`--example` begins the list with the example's line" with scenarios {
  with_tool(() => {
    expect_list(
      "class easy hard --students 2 --out set --example 900",
      """
        example, easy 900: take A; B tips r left, q left; C tips r left
        student 1, easy 1: take C; A tips q right, p right; B tips q left, p left
        student 1, hard 1: take C; A tips q right, p right; B tips s left; D tips u left, t left; E tips q left, p left
        student 2, easy 2: take A; B tips r left; C tips r left
        student 2, hard 2: take A; B tips v right, u right, t right; C tips v left; D tips x right, w right, r left, q left, p left; E tips r left, q left, p left
        """,
    )
  })
}

test "the example is at the first level, and its number doesn't count from --first" with scenarios {
  with_tool(() => {
    expect_list(
      "class hard easy --students 2 -o set --first 11 --example 2",
      """
        example, hard 2: take A; B tips v right, u right, t right; C tips v left; D tips x right, w right, r left, q left, p left; E tips r left, q left, p left
        student 1, hard 11: take D; A tips q right, p right; B tips s left, r left, q right, p right; C tips u right, t right; E tips q left, p left
        student 1, easy 11: take A; B tips q left, p left; C tips q left, p left
        student 2, hard 12: take D; A tips t right, s right, q right, p right; B tips s left, r left; C tips v right; E tips v left
        student 2, easy 12: take A; B tips q right; C tips r left, q left
        """,
    )
  })
}

test "a class with an example still passes over repeats" with scenarios {
  with_tool(() => {
    expect_list(
      "class easy --example 7 --students 3 --out set --first 5252",
      """
        example, easy 7: take C; A tips q right, p right; B tips q left, p left
        student 1, easy 5252: take C; A tips q right, p right; B tips q left, p left
        student 2, easy 5254: take B; A tips q right, p right; C tips q left, p left
        student 3, easy 5255: take A; B tips q right; C tips q left
        """,
    )
  })
}

test "the example can have the largest number" with scenarios {
  with_tool(() => {
    expect_list(
      "class medium easy --students 1 --out set --example 9223372036854775807",
      """
        example, medium 9223372036854775807: take C; A tips r right, q right; B tips r right, q right; D tips q left, p left
        student 1, medium 1: take B; A tips t right, s right, r right, q right; C tips q left; D tips r left, q left, p left
        student 1, easy 1: take C; A tips q right, p right; B tips q left, p left
        """,
    )
  })
}

test "`class` passes over the example, so sheets.html has no student's key" with scenarios {
  with_tool(() => {
    expect_list(
      "class easy --students 1 --out set --example 1",
      """
        example, easy 1: take C; A tips q right, p right; B tips q left, p left
        student 1, easy 2: take A; B tips r left; C tips r left
        """,
    )
  })
}

test "`class` passes over the example's stack with other weights" with scenarios {
  with_tool(() => {
    expect_list(
      "class easy --students 3 --out set --first 19 --example 860",
      """
        example, easy 860: take C; A tips q right; B tips q right
        student 1, easy 19: take C; A tips q right, p right; B tips q left
        student 2, easy 21: take A; B tips r right, q right; C tips r left
        student 3, easy 22: take C; A tips q right; B tips q right
        """,
    )
    expect_list(
      "class medium easy --students 2 --out set --example 499",
      """
        example, medium 499: take B; A tips t right; C tips q left, p left; D tips r left, q left, p left
        student 1, medium 2: take C; A tips q right, p right; B tips s left, r left; D tips q left
        student 1, easy 1: take C; A tips q right, p right; B tips q left, p left
        student 2, medium 3: take C; A tips q right, p right; B tips s left, r left, q right, p right; D tips q left, p left
        student 2, easy 2: take A; B tips r left; C tips r left
        """,
    )
  })
}

test "`class` passes over the example's shape in a mirror image, and with another answer"
    with scenarios {
  with_tool(() => {
    expect_list(
      "class easy --students 2 --out set --example 582",
      """
        example, easy 582: take A; B tips q right, p right; C tips q left
        student 1, easy 2: take A; B tips r left; C tips r left
        student 2, easy 3: take C; A tips q right; B tips q right
        """,
    )
    expect_list(
      "class hard --students 2 --out set --first 121 --example 92",
      """
        example, hard 92: take D; A tips s right, r right, q right, p right; B tips q right, p right; C tips s left, r left; E tips u left, t left
        student 1, hard 121: take E; A tips q right, p right; B tips q right, p right; C tips s right, r right; D tips u left, t left
        student 2, hard 123: take D; A tips q right, p right; B tips s right, r right; C tips t left, s left; E tips v left, q left, p left
        """,
    )
    expect_list(
      "class easy easy --students 1 --out set --first 159 --example 860",
      """
        example, easy 860: take C; A tips q right; B tips q right
        student 1, easy 159: take A; B tips q right; C tips q left
        student 1, easy 162: take B; A tips q right, p right; C tips q left
        """,
    )
  })
}

test "students may share a shape that isn't the example's" with scenarios {
  with_tool(() => {
    expect_list(
      "class easy --students 2 --out set --first 160 --example 900",
      """
        example, easy 900: take A; B tips r left, q left; C tips r left
        student 1, easy 160: take A; B tips q left, p left; C tips q left, p left
        student 2, easy 161: take C; A tips q right; B tips q right
        """,
    )
  })
}

test "the help says that `class` needs 1 to 6 levels" with scenarios {
  with_tool(() => {
    help = run_command(each("--help", "class --help")).stdout
    expect help.contains(" LEVEL...") and not help.contains("[LEVEL")
    expect help.contains("1 to 6 levels")
  })
}

test "each command runs without all that its help shows as optional" with scenarios {
  with_tool(() => {
    command = each("sheet", "key", "save", "class")
    lines = run_command("{command} --help").stdout.lines()
    var words = lines[0].trim_prefix("usage: which-box-can-go ")
      .words()
      .filter(word => not word.starts_with("["))
      .map(word => word.trim_suffix("...").replace("LEVEL", "easy").replace("NUMBER", "1"))
    for line in lines {
      if line.contains("(required)") {
        words.push("{line.words().first_where(word => word.starts_with("--")) else never} 1")
      }
    }

    printed = run_command(words.join(" "))
    expect printed.stderr == "" and printed.exit_code == 0
  })
}

test "`class --help` describes --example" with scenarios {
  with_tool(() => {
    help = run_command("class --help").stdout
    expect help.contains("--example NUMBER") and help.contains("worked example")
  })
}

test "a wrong `class` line says why, saves and prints nothing, and exits with 2" with scenarios {
  with_tool(() => {
    for (arguments, reason) in [
      ("easy easy --students 1 --out set --first 9223372036854775807", "too large"),
      ("easy --students 1 --out set --first 9223372036854775807 --example 90", "too large"),
      ("easy --students 160 --out set --first 9223372036854775648", "too large"),
      ("easy --students 201 --out set", "students"),
      ("easy --students 0 --out set", "students"),
      ("easy --out set", "students"),
      ("easy --students 1", "--out"),
      ("easy --students 1 --out set --first 0", "--first"),
      ("--students 1 --out set", "LEVEL"),
      ("easy tricky --students 1 --out set", "LEVEL"),
      ("easy easy easy easy easy easy easy --students 1 --out set", "1 to 6"),
      ("medium easy hard easy medium easy hard --students 1 --out set", "LEVEL"),
      ("easy --students 2 --out set --example 0", "example"),
      ("easy --students 2 --out set --example 9223372036854775808", "example"),
      ("easy --students 2 --out set --example x", "example"),
      ("easy --students 2 --out set --example", "example"),
    ] {
      printed = run_command("class {arguments}")
      expect printed.exit_code == 2 and printed.stdout == "" and printed.stderr.contains(reason)
      expect not main_host().run_function(() => io.exists("set") catch _ { true })
    }
  })
}
