// These tests run the real main on a simulated machine.
import file_details
import server/scenarios {
  CommandResult, check_concurrent, current_failure, main_host, read_file, run_command, write_file,
}

fn with_tool(scene: fn()) { scenarios.run(main, autostart: false, scene) }

test "`sheet` prints the puzzle that was asked for" with scenarios {
  with_tool(() => {
    printed = run_command("sheet medium 7")
    expect printed.exit_code == 0 and printed.stderr == ""
    expect printed.stdout == sheet.draw(make_puzzle(:medium, 7).stack, "7 (medium)").xml()
  })
}

test "`key` prints the key to the same puzzle" with scenarios {
  with_tool(() => {
    printed = run_command("key medium 7")
    expect printed.exit_code == 0 and printed.stderr == ""
    expect printed.stdout == key.draw(make_puzzle(:medium, 7), "7 (medium)").xml()
  })
}

test "a wrong command line says why, saves and prints nothing, and exits with 2" with scenarios {
  with_tool(() => {
    for (arguments, reason) in [
      ("sheet", "LEVEL"),
      ("sheet easy", "NUMBER"),
      ("sheet tricky 1", "LEVEL"),
      ("sheet easy 0", "NUMBER"),
      ("sheet easy x", "NUMBER"),
      ("sheet easy 1 --example 900", "--example"),
      ("key easy 0", "NUMBER"),
      ("key easy 1 --example 900", "--example"),
      ("save easy", "--out"),
      ("save easy -o set --count 0", "--count"),
      ("save easy -o set --first 9223372036854775807 --count 2", "too large"),
      ("save easy --out set --example 900", "--example"),
    ] {
      printed = run_command(arguments)
      expect printed.exit_code == 2 and printed.stdout == "" and printed.stderr.contains(reason)
      expect not main_host().run_function(() => io.exists("set") catch _ { true })
    }
  })
}

test "`save` writes the same pages that `sheet` and `key` print, and no others" with scenarios {
  with_tool(() => {
    (arguments, folder, level, first, last) = each(
      ("save easy -o class/week --first 4 --count 2", "class/week", "easy", 4, 5),
      ("save hard --out week/two --first 11 --count 3", "week/two", "hard", 11, 13),
    )
    expect run_command(arguments) == CommandResult {}
    for page in ["sheet", "key"] {
      for number in first..=last {
        expect read_file("{folder}/{level}-{number}-{page}.svg")
          == run_command("{page} {level} {number}").stdout
      }

      expect read_file("{folder}/{level}-{first - 1}-{page}.svg") is none
      expect read_file("{folder}/{level}-{last + 1}-{page}.svg") is none
    }
  })
}

test "the largest number is a puzzle too" with scenarios {
  with_tool(() => {
    expect run_command("save easy -o class --first 9223372036854775807") == CommandResult {}
    expect read_file("class/easy-9223372036854775807-sheet.svg") is not none
  })
}

test "a page that can't be saved is reported, and leaves no sheet without its key" with scenarios {
  with_tool(() => {
    write_file("class/easy-1-key.svg/in-the-way", "")
    printed = run_command("save easy -o class")
    expect printed.exit_code == 1 and printed.stderr.contains("easy-1-key.svg")
    expect printed.stderr.starts_with("which-box-can-go: ")
    expect read_file("class/easy-1-sheet.svg") is none
  })
}

test "a batch stops at the first page that can't be saved, and keeps the rest" with scenarios {
  with_tool(() => {
    write_file("class/easy-2-sheet.svg/in-the-way", "")
    printed = run_command("save easy -o class --count 3")
    expect printed.exit_code == 1 and printed.stdout == ""
    expect printed.stderr.contains("easy-2-sheet.svg")
    expect read_file("class/easy-1-key.svg") == run_command("key easy 1").stdout
    expect read_file("class/easy-1-sheet.svg") == run_command("sheet easy 1").stdout
    expect read_file("class/easy-2-key.svg") == run_command("key easy 2").stdout
    expect read_file("class/easy-3-key.svg") is none
  })
}

test "`save` replaces old pages of the same names" with scenarios {
  with_tool(() => {
    page = each("sheet", "key")
    write_file("class/easy-1-{page}.svg", "an old page")
    expect run_command("save easy -o class") == CommandResult {}
    expect read_file("class/easy-1-{page}.svg") == run_command("{page} easy 1").stdout
  })
}

test "two runs can save to one folder at once" with scenarios {
  with_tool(() => check_concurrent("save easy -o class", "save easy -o class --count 2"))
}

fn expect_list(arguments: Str, list: Str) {
  expect run_command(arguments) == CommandResult { stdout: "{list}\n" }
}

test "`class` prints a line for each puzzle, in dealing order" with scenarios {
  with_tool(() => {
    expect_list(
      "class easy medium hard --students 2 --out set",
      """
        student 1, easy 1: take C; A tips q right, p right; B tips q left, p left
        student 1, medium 1: take B; A tips t right, s right, r right, q right; C tips q left; D tips r left, q left, p left
        student 1, hard 1: take C; A tips q right, p right; B tips s left; D tips u left, t left; E tips q left, p left
        student 2, easy 2: take A; B tips r left; C tips r left
        student 2, medium 2: take C; A tips q right, p right; B tips s left, r left; D tips q left
        student 2, hard 2: take A; B tips v right, u right, t right; C tips v left; D tips x right, w right, r left, q left, p left; E tips r left, q left, p left
        """,
    )
  })
}

test "a class can have six levels and an example" with scenarios {
  with_tool(() => {
    expect_list(
      "class medium easy hard easy medium easy --students 1 --out set --first 41 --example 42",
      """
        example, medium 42: take D; A tips q right, p right; B tips q right; C tips s left
        student 1, medium 41: take D; A tips q right, p right; B tips q right, p right; C tips s left, r left
        student 1, easy 41: take C; A tips r right, q right; B tips q left
        student 1, hard 41: take D; A tips s right, q right, p right; B tips q right, p right; C tips u right, t right; E tips u left, t left, q left, p left
        student 1, easy 42: take A; B tips q right; C tips q left
        student 1, medium 43: take A; B tips t right, s right; C tips s left, r left; D tips q left, p left
        student 1, easy 43: take B; A tips q right, p right; C tips r left, q left
        """,
    )
  })
}

test "a class's levels may repeat, and each counts up from --first" with scenarios {
  with_tool(() => {
    expect_list(
      "class easy hard easy --students 2 -o set --first 11",
      """
        student 1, easy 11: take A; B tips q left, p left; C tips q left, p left
        student 1, hard 11: take D; A tips q right, p right; B tips s left, r left, q right, p right; C tips u right, t right; E tips q left, p left
        student 1, easy 12: take A; B tips q right; C tips r left, q left
        student 2, easy 13: take A; B tips q right, p right; C tips q left, p left
        student 2, hard 12: take D; A tips t right, s right, q right, p right; B tips s left, r left; C tips v right; E tips v left
        student 2, easy 14: take C; A tips q right; B tips q right
        """,
    )
  })
}

test "`class` passes over a repeat of another student's puzzle" with scenarios {
  with_tool(() => {
    expect_list(
      "class easy --students 3 --out set --first 5252",
      """
        student 1, easy 5252: take C; A tips q right, p right; B tips q left, p left
        student 2, easy 5254: take B; A tips q right, p right; C tips q left, p left
        student 3, easy 5255: take A; B tips q right; C tips q left
        """,
    )
  })
}

test "`class` passes over a repeat of a student's own puzzle" with scenarios {
  with_tool(() => {
    expect_list(
      "class easy easy --students 2 --out set --first 42464",
      """
        student 1, easy 42464: take A; B tips q left, p left; C tips q left, p left
        student 1, easy 42466: take A; B tips q left; C tips q left, p left
        student 2, easy 42467: take B; A tips q right, p right; C tips q left, p left
        student 2, easy 42468: take A; B tips q left; C tips q left
        """,
    )
  })
}

test "each level of a class can use the largest number" with scenarios {
  with_tool(() => {
    expect_list(
      "class medium easy --students 1 --out set --first 9223372036854775807",
      """
        student 1, medium 9223372036854775807: take C; A tips r right, q right; B tips r right, q right; D tips q left, p left
        student 1, easy 9223372036854775807: take A; B tips q left, p left; C tips q left, p left
        """,
    )
  })
}

test "`--example` begins the list with the example's line" with scenarios {
  with_tool(() => {
    expect_list(
      "class easy hard --students 2 --out set --example 900",
      """
        example, easy 900: take A; B tips r left, q left; C tips r left
        student 1, easy 1: take C; A tips q right, p right; B tips q left, p left
        student 1, hard 1: take C; A tips q right, p right; B tips s left; D tips u left, t left; E tips q left, p left
        student 2, easy 2: take A; B tips r left; C tips r left
        student 2, hard 2: take A; B tips v right, u right, t right; C tips v left; D tips x right, w right, r left, q left, p left; E tips r left, q left, p left
        """,
    )
  })
}

test "the example is at the first level, and its number doesn't count from --first" with scenarios {
  with_tool(() => {
    expect_list(
      "class hard easy --students 2 -o set --first 11 --example 2",
      """
        example, hard 2: take A; B tips v right, u right, t right; C tips v left; D tips x right, w right, r left, q left, p left; E tips r left, q left, p left
        student 1, hard 11: take D; A tips q right, p right; B tips s left, r left, q right, p right; C tips u right, t right; E tips q left, p left
        student 1, easy 11: take A; B tips q left, p left; C tips q left, p left
        student 2, hard 12: take D; A tips t right, s right, q right, p right; B tips s left, r left; C tips v right; E tips v left
        student 2, easy 12: take A; B tips q right; C tips r left, q left
        """,
    )
  })
}

test "a class with an example still passes over repeats" with scenarios {
  with_tool(() => {
    expect_list(
      "class easy --example 7 --students 3 --out set --first 5252",
      """
        example, easy 7: take C; A tips q right, p right; B tips q left, p left
        student 1, easy 5252: take C; A tips q right, p right; B tips q left, p left
        student 2, easy 5254: take B; A tips q right, p right; C tips q left, p left
        student 3, easy 5255: take A; B tips q right; C tips q left
        """,
    )
  })
}

test "the example can have the largest number" with scenarios {
  with_tool(() => {
    expect_list(
      "class medium easy --students 1 --out set --example 9223372036854775807",
      """
        example, medium 9223372036854775807: take C; A tips r right, q right; B tips r right, q right; D tips q left, p left
        student 1, medium 1: take B; A tips t right, s right, r right, q right; C tips q left; D tips r left, q left, p left
        student 1, easy 1: take C; A tips q right, p right; B tips q left, p left
        """,
    )
  })
}

test "`class` passes over the example, so sheets.html has no student's key" with scenarios {
  with_tool(() => {
    expect_list(
      "class easy --students 1 --out set --example 1",
      """
        example, easy 1: take C; A tips q right, p right; B tips q left, p left
        student 1, easy 2: take A; B tips r left; C tips r left
        """,
    )
    set = deal([:easy], 1, 1, example: 1)
    expect read_file("set/keys.html") == class_set.keys(set)
    expect read_file("set/sheets.html") == class_set.sheets(set)
  })
}

test "`class` passes over the example's stack with other weights" with scenarios {
  with_tool(() => {
    expect_list(
      "class easy --students 3 --out set --first 19 --example 860",
      """
        example, easy 860: take C; A tips q right; B tips q right
        student 1, easy 19: take C; A tips q right, p right; B tips q left
        student 2, easy 21: take A; B tips r right, q right; C tips r left
        student 3, easy 22: take C; A tips q right; B tips q right
        """,
    )
    expect_list(
      "class medium easy --students 2 --out set --example 499",
      """
        example, medium 499: take B; A tips t right; C tips q left, p left; D tips r left, q left, p left
        student 1, medium 2: take C; A tips q right, p right; B tips s left, r left; D tips q left
        student 1, easy 1: take C; A tips q right, p right; B tips q left, p left
        student 2, medium 3: take C; A tips q right, p right; B tips s left, r left, q right, p right; D tips q left, p left
        student 2, easy 2: take A; B tips r left; C tips r left
        """,
    )
  })
}

test "`class` passes over the example's shape in a mirror image, and with another answer"
    with scenarios {
  with_tool(() => {
    expect_list(
      "class easy --students 2 --out set --example 582",
      """
        example, easy 582: take A; B tips q right, p right; C tips q left
        student 1, easy 2: take A; B tips r left; C tips r left
        student 2, easy 3: take C; A tips q right; B tips q right
        """,
    )
    expect_list(
      "class hard --students 2 --out set --first 121 --example 92",
      """
        example, hard 92: take D; A tips s right, r right, q right, p right; B tips q right, p right; C tips s left, r left; E tips u left, t left
        student 1, hard 121: take E; A tips q right, p right; B tips q right, p right; C tips s right, r right; D tips u left, t left
        student 2, hard 123: take D; A tips q right, p right; B tips s right, r right; C tips t left, s left; E tips v left, q left, p left
        """,
    )
    expect_list(
      "class easy easy --students 1 --out set --first 159 --example 860",
      """
        example, easy 860: take C; A tips q right; B tips q right
        student 1, easy 159: take A; B tips q right; C tips q left
        student 1, easy 162: take B; A tips q right, p right; C tips q left
        """,
    )
  })
}

test "students may share a shape that isn't the example's" with scenarios {
  with_tool(() => {
    expect_list(
      "class easy --students 2 --out set --first 160 --example 900",
      """
        example, easy 900: take A; B tips r left, q left; C tips r left
        student 1, easy 160: take A; B tips q left, p left; C tips q left, p left
        student 2, easy 161: take C; A tips q right; B tips q right
        """,
    )
  })
}

test "the help says that `class` needs 1 to 6 levels" with scenarios {
  with_tool(() => {
    help = run_command(each("--help", "class --help")).stdout
    expect help.contains(" LEVEL...") and not help.contains("[LEVEL")
    expect help.contains("1 to 6 levels")
  })
}

test "each command runs without all that its help shows as optional" with scenarios {
  with_tool(() => {
    command = each("sheet", "key", "save", "class")
    lines = run_command("{command} --help").stdout.lines()
    var words = lines[0].trim_prefix("usage: which-box-can-go ")
      .words()
      .filter(word => not word.starts_with("["))
      .map(word => word.trim_suffix("...").replace("LEVEL", "easy").replace("NUMBER", "1"))
    for line in lines {
      if line.contains("(required)") {
        words.push("{line.words().first_where(word => word.starts_with("--")) else never} 1")
      }
    }

    printed = run_command(words.join(" "))
    expect printed.stderr == "" and printed.exit_code == 0
  })
}

test "`class --help` describes --example" with scenarios {
  with_tool(() => {
    help = run_command("class --help").stdout
    expect help.contains("--example NUMBER") and help.contains("worked example")
  })
}

test "`class` saves its two files, and replaces older ones" with scenarios {
  with_tool(() => {
    expect run_command("class hard --students 3 -o term/set").exit_code == 0
    expect run_command("class easy --students 2 -o term/set").exit_code == 0
    set = deal([:easy], 2, 1)
    expect read_file("term/set/keys.html") == class_set.keys(set)
    expect read_file("term/set/sheets.html") == class_set.sheets(set)
  })
}

test "a wrong `class` line says why, saves and prints nothing, and exits with 2" with scenarios {
  with_tool(() => {
    for (arguments, reason) in [
      ("easy easy --students 1 --out set --first 9223372036854775807", "too large"),
      ("easy --students 1 --out set --first 9223372036854775807 --example 90", "too large"),
      ("easy --students 160 --out set --first 9223372036854775648", "too large"),
      ("easy --students 201 --out set", "students"),
      ("easy --students 0 --out set", "students"),
      ("easy --out set", "students"),
      ("easy --students 1", "--out"),
      ("easy --students 1 --out set --first 0", "--first"),
      ("--students 1 --out set", "LEVEL"),
      ("easy tricky --students 1 --out set", "LEVEL"),
      ("easy easy easy easy easy easy easy --students 1 --out set", "1 to 6"),
      ("medium easy hard easy medium easy hard --students 1 --out set", "LEVEL"),
      ("easy --students 2 --out set --example 0", "example"),
      ("easy --students 2 --out set --example 9223372036854775808", "example"),
      ("easy --students 2 --out set --example x", "example"),
      ("easy --students 2 --out set --example", "example"),
    ] {
      printed = run_command("class {arguments}")
      expect printed.exit_code == 2 and printed.stdout == "" and printed.stderr.contains(reason)
      expect read_file("set/keys.html") is none and read_file("set/sheets.html") is none
    }
  })
}

test "`class` saves neither file, and prints no list, if something is in the way" with scenarios {
  with_tool(() => {
    in_the_way = each("set", "set/keys.html/file", "set/sheets.html/file")
    write_file(in_the_way, "a file, not a folder\n")
    printed = run_command("class easy --students 2 --out set{each("", " --example 900")}")
    expect printed.exit_code == 1 and printed.stdout == ""
    expect printed.stderr.starts_with("which-box-can-go: ")
    expect read_file("set/keys.html") is none and read_file("set/sheets.html") is none
  })
}

fn make_link(at: Path, to: Path) {
  main_host().run_function(() => {
    file_details.make_symlink(to, at) catch e { panic("the link can't be made: {e}") }
  })
}

// The command exits with 1, names the file and prints no list.
fn expect_refused(arguments: Str, name: Str) {
  printed = run_command(arguments)
  expect printed.exit_code == 1 and printed.stdout == ""
  expect printed.stderr.starts_with("which-box-can-go: ") and printed.stderr.contains("set/{name}")
}

test "`class` doesn't save the keys over a file that keys.html links to" with scenarios {
  with_tool(() => {
    write_file("set/notes.txt", "my notes")
    make_link("set/keys.html", to: "notes.txt")
    expect_refused("class easy --students 1 --out set", "keys.html")
    expect read_file("set/notes.txt") == "my notes"
  })
}

test "`class` doesn't save the sheets over the keys" with scenarios {
  with_tool(() => {
    write_file("set/keys.html", "the old keys")
    make_link("set/sheets.html", to: "keys.html")
    expect_refused("class easy --students 1 --out set", "sheets.html")
    expect read_file("set/keys.html") == "the old keys"
  })
}

// Every file's contents, and what each name in the folder "set" is.
fn all_files() -> (Map<Text, List<u8>>, List<(Text, io.Stat)>) {
  entries = main_host().run_function(() => {
    io.Folder.open_to_read("set").list() catch e { panic("the folder can't be listed: {e}") }
  })

  (main_host().edit_disk(disk => disk.files), entries.map(entry => (entry.name, entry.stat)))
}

test "no command changes a file if a link has its page's name, wherever that leads" with scenarios {
  with_tool(() => {
    (arguments, name) = each(
      ("class easy --students 1 --out set", "keys.html"),
      ("class easy --students 1 --out set", "sheets.html"),
      ("save easy --out set", "easy-1-key.svg"),
    )
    for file in ["set/notes.txt", "set/folder/notes.txt", "outside.txt"] { write_file(file, "old") }
    if each(true, false) {
      for page in ["keys.html", "sheets.html"] {
        if page != name { write_file("set/{page}", "old") }
      }
    }

    targets: List<Path> = [
      "notes.txt", "keys.html", "sheets.html", "folder", "nowhere", "../outside.txt", "/dev/null",
    ]
    make_link("set/{name}", to: targets[each(0..targets.size)])
    before = all_files()
    expect_refused(arguments, name)
    expect all_files() == before
  })
}

test "the folder itself may be a link" with scenarios {
  with_tool(() => {
    write_file("term/keys.html", "the old keys")
    make_link("set", to: "term")
    expect run_command("class easy --students 1 --out set").exit_code == 0
    expect read_file("term/keys.html") == class_set.keys(deal([:easy], 1, 1))
    expect read_file("term/sheets.html") == class_set.sheets(deal([:easy], 1, 1))
  })
}

test "the old keys stay if the new sheets are too large to save" with scenarios {
  with_tool(() => {
    expect run_command("class easy --students 1 --first 5000 --out set").exit_code == 0
    before = all_files()
    main_host().edit_disk(disk => { disk.max_file_size = 40 * 1024 })
    expect_refused("class easy --students 1 --example 900 --out set", "sheets.html")
    expect all_files() == before
  })
}

test "one old file stays if the other's name is a folder's" with scenarios {
  with_tool(() => {
    (file, folder) = each(("keys.html", "sheets.html"), ("sheets.html", "keys.html"))
    write_file("set/{file}", "the old file\n")
    write_file("set/{folder}/kept.txt", "a folder, not a file\n")
    before = all_files()
    expect_refused("class easy --students {each(1, 2)} --out set", folder)
    expect all_files() == before
  })
}

// Puts an older set in the folder, or just one of its files, or neither.
fn write_old_files() {
  write_file("set/notes.txt", "my notes")
  for name in ["keys.html", "sheets.html"] {
    if each(true, false) { write_file("set/{name}", "old") }
  }
}

fn set_files() -> [Text?; 2] { [read_file("set/keys.html"), read_file("set/sheets.html")] }

test "whatever fails, and wherever a run stops, the files are never of two sets" with scenarios {
  with_tool(() => {
    write_old_files()
    before = set_files()
    set = deal([:easy], 1, 1)
    fresh: [Text?; 2] = [class_set.keys(set), class_set.sheets(set)]
    printed = simulate(() => run_command("class easy --students 1 --out set"))

    after = set_files()
    expect [before, fresh].any(
      one_set => [0, 1].all(at => after[at] is none or after[at] == one_set[at])
    )
    expect after.count(file => file is none) <= before.count(file => file is none) + 1
    if printed.exit_code == 0 or printed.stdout != "" { expect after == fresh }
    if current_failure() is some(:disk_full) and printed.exit_code != 0 { expect after == before }

    // Whatever was left behind, the next run saves its set and clears up.
    expect run_command("class easy --students 1 --out set").exit_code == 0
    expect set_files() == fresh
    expect all_files().1.map(entry => entry.0).join(" ") == "keys.html notes.txt sheets.html"
  })
}

test "however little room there is, the file that has none is named, and nothing changes"
    with scenarios {
  with_tool(() => {
    write_old_files()
    set = deal([:easy], 1, 1)
    keys_size = class_set.keys(set).size
    (room, name) = each(
      (0, "keys.html"),
      (keys_size / 2, "keys.html"),
      (keys_size + 100, "sheets.html"),
      (keys_size + class_set.sheets(set).size - 100, "sheets.html"),
    )
    main_host().edit_disk(disk => { disk.free_bytes = room })
    before = all_files()
    expect_refused("class easy --students 1 --out set", name)
    expect all_files() == before
  })
}

fn set_mode(path: Path, mode: Int) {
  main_host().run_function(() => {
    file_details.chmod(path, mode) catch e { panic("the mode can't be set: {e}") }
  })
}

test "a read-only file isn't replaced, and nor is the other" with scenarios {
  with_tool(() => {
    for page in ["keys.html", "sheets.html"] { write_file("set/{page}", "old") }
    name = each("keys.html", "sheets.html")
    set_mode("set/{name}", 0o444)
    before = all_files()
    expect_refused("class easy --students 1 --out set", name)
    expect all_files() == before
  })
}

test "two sets that are saved to one folder at once leave matching files" with scenarios {
  with_tool(() => {
    check_concurrent("class easy --students 1 -o set", "class easy --students 1 -o set --first 2")
  })
}
