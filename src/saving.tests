// These run the real commands, on a simulated disk.
import file_details
import server/scenarios {
  CommandResult, check_concurrent, current_failure, main_host, read_file, run_command, write_file,
}
import ./dealing { deal }
import ./tool { with_tool }

// The command exits with 1, names the path and prints no list.
fn expect_refused(arguments: Str, path: Str) {
  printed = run_command(arguments)
  expect printed.exit_code == 1 and printed.stdout == ""
  expect printed.stderr.starts_with("which-box-can-go: \"{path}\": ")
}

// The same, for a name in the folder "set", and every file is left as it was.
fn expect_refused_with_no_change(arguments: Str, name: Str) {
  before = all_files()
  expect_refused(arguments, "set/{name}")
  expect all_files() == before
}

// Every file's contents, and what each name in the folder "set" is.
fn all_files() -> (Map<Text, List<u8>>, List<(Text, io.Stat)>) {
  entries = main_host().run_function(() => {
    io.Folder.open_to_read("set").list() catch e { panic("the folder can't be listed: {e}") }
  })

  (main_host().edit_disk(disk => disk.files), entries.map(entry => (entry.name, entry.stat)))
}

// Puts an older set in the folder, or just one of its files, or neither.
fn write_old_files() {
  write_file("set/notes.txt", "my notes")
  for name in ["keys.html", "sheets.html"] {
    if each(true, false) { write_file("set/{name}", "old") }
  }
}

fn set_files() -> [Text?; 2] { [read_file("set/keys.html"), read_file("set/sheets.html")] }

// Saving a batch

test "`save` writes the same pages that `sheet` and `key` print, and no others" with scenarios {
  with_tool(() => {
    (arguments, folder, level, first, last) = each(
      ("save easy -o class/week --first 4 --count 2", "class/week", "easy", 4, 5),
      ("save hard --out week/two --first 11 --count 3", "week/two", "hard", 11, 13),
    )
    expect run_command(arguments) == CommandResult {}
    for page in ["sheet", "key"] {
      for number in first..=last {
        expect read_file("{folder}/{level}-{number}-{page}.svg")
          == run_command("{page} {level} {number}").stdout
      }

      expect read_file("{folder}/{level}-{first - 1}-{page}.svg") is none
      expect read_file("{folder}/{level}-{last + 1}-{page}.svg") is none
    }
  })
}

test "the largest number is a puzzle too" with scenarios {
  with_tool(() => {
    expect run_command("save easy -o class --first 9223372036854775807") == CommandResult {}
    expect read_file("class/easy-9223372036854775807-sheet.svg") is not none
  })
}

test "a page that can't be saved is reported, and leaves no sheet without its key" with scenarios {
  with_tool(() => {
    write_file("class/easy-1-key.svg/in-the-way", "")
    expect_refused("save easy -o class", "class/easy-1-key.svg")
    expect read_file("class/easy-1-sheet.svg") is none
  })
}

test "a batch stops at the first page that can't be saved, and keeps the rest" with scenarios {
  with_tool(() => {
    write_file("class/easy-2-sheet.svg/in-the-way", "")
    expect_refused("save easy -o class --count 3", "class/easy-2-sheet.svg")
    expect read_file("class/easy-1-key.svg") == run_command("key easy 1").stdout
    expect read_file("class/easy-1-sheet.svg") == run_command("sheet easy 1").stdout
    expect read_file("class/easy-2-key.svg") == run_command("key easy 2").stdout
    expect read_file("class/easy-3-key.svg") is none
  })
}

test "`save` replaces old pages of the same names" with scenarios {
  with_tool(() => {
    page = each("sheet", "key")
    write_file("class/easy-1-{page}.svg", "an old page")
    expect run_command("save easy -o class") == CommandResult {}
    expect read_file("class/easy-1-{page}.svg") == run_command("{page} easy 1").stdout
  })
}

test "two runs can save to one folder at once" with scenarios {
  with_tool(() => check_concurrent("save easy -o class", "save easy -o class --count 2"))
}

// Saving a class set

// The folder has both files of this set.
fn expect_saved(folder: Str, set: [Handout]) {
  expect read_file("{folder}/keys.html") == class_set.keys(set)
  expect read_file("{folder}/sheets.html") == class_set.sheets(set)
}

test "`class` saves its two files, and replaces older ones" with scenarios {
  with_tool(() => {
    expect run_command("class hard --students 3 -o term/set").exit_code == 0
    expect run_command("class easy --students 2 -o term/set").exit_code == 0
    expect_saved("term/set", deal([:easy], 2, 1))
  })
}

test "`class` saves the set that has the example" with scenarios {
  with_tool(() => {
    expect run_command("class easy --students 1 --out set --example 1").exit_code == 0
    expect_saved("set", deal([:easy], 1, 1, example: 1))
  })
}

// A set that can't be saved changes nothing

test "`class` saves neither file, and prints no list, if something is in the way" with scenarios {
  with_tool(() => {
    (in_the_way, named) = each(
      ("set", "set"),
      ("set/keys.html/file", "set/keys.html"),
      ("set/sheets.html/file", "set/sheets.html"),
    )
    write_file(in_the_way, "a file, not a folder\n")
    expect_refused("class easy --students 2 --out set{each("", " --example 900")}", named)
    expect read_file("set/keys.html") is none and read_file("set/sheets.html") is none
  })
}

test "one old file stays if the other's name is a folder's" with scenarios {
  with_tool(() => {
    (file, folder) = each(("keys.html", "sheets.html"), ("sheets.html", "keys.html"))
    write_file("set/{file}", "the old file\n")
    write_file("set/{folder}/kept.txt", "a folder, not a file\n")
    expect_refused_with_no_change("class easy --students {each(1, 2)} --out set", folder)
  })
}

test "the old keys stay if the new sheets are too large to save" with scenarios {
  with_tool(() => {
    expect run_command("class easy --students 1 --first 5000 --out set").exit_code == 0
    main_host().edit_disk(disk => { disk.max_file_size = 40 * 1024 })
    expect_refused_with_no_change("class easy --students 1 --example 900 --out set", "sheets.html")
  })
}

test "however little room there is, the file that has none is named, and nothing changes"
    with scenarios {
  with_tool(() => {
    write_old_files()
    set = deal([:easy], 1, 1)
    keys_size = class_set.keys(set).size
    (room, name) = each(
      (0, "keys.html"),
      (keys_size / 2, "keys.html"),
      (keys_size + 100, "sheets.html"),
      (keys_size + class_set.sheets(set).size - 100, "sheets.html"),
    )
    main_host().edit_disk(disk => { disk.free_bytes = room })
    expect_refused_with_no_change("class easy --students 1 --out set", name)
  })
}

fn set_mode(path: Path, mode: Int) {
  main_host().run_function(() => {
    file_details.chmod(path, mode) catch e { panic("the mode can't be set: {e}") }
  })
}

test "a read-only file isn't replaced, and nor is the other" with scenarios {
  with_tool(() => {
    for page in ["keys.html", "sheets.html"] { write_file("set/{page}", "old") }
    name = each("keys.html", "sheets.html")
    set_mode("set/{name}", 0o444)
    expect_refused_with_no_change("class easy --students 1 --out set", name)
  })
}

// A set's two files always match

test "whatever fails, and wherever a run stops, the files are never of two sets" with scenarios {
  with_tool(() => {
    write_old_files()
    before = set_files()
    set = deal([:easy], 1, 1)
    fresh: [Text?; 2] = [class_set.keys(set), class_set.sheets(set)]
    printed = simulate(() => run_command("class easy --students 1 --out set"))

    after = set_files()
    expect [before, fresh].any(
      one_set => [0, 1].all(at => after[at] is none or after[at] == one_set[at])
    )
    expect after.count(file => file is none) <= before.count(file => file is none) + 1
    if printed.exit_code == 0 or printed.stdout != "" { expect after == fresh }
    if current_failure() is some(:disk_full) and printed.exit_code != 0 { expect after == before }

    // Whatever was left behind, the next run saves its set and clears up.
    expect run_command("class easy --students 1 --out set").exit_code == 0
    expect set_files() == fresh
    expect all_files().1.map(entry => entry.0).join(" ") == "keys.html notes.txt sheets.html"
  })
}

test "two sets that are saved to one folder at once leave matching files" with scenarios {
  with_tool(() => {
    check_concurrent("class easy --students 1 -o set", "class easy --students 1 -o set --first 2")
  })
}

// Links

fn make_link(at: Path, to: Path) {
  main_host().run_function(() => {
    file_details.make_symlink(to, at) catch e { panic("the link can't be made: {e}") }
  })
}

test "no command changes a file if a link has its page's name, wherever that leads" with scenarios {
  with_tool(() => {
    (arguments, name) = each(
      ("class easy --students 1 --out set", "keys.html"),
      ("class easy --students 1 --out set", "sheets.html"),
      ("save easy --out set", "easy-1-key.svg"),
    )
    for file in ["set/notes.txt", "set/folder/notes.txt", "outside.txt"] { write_file(file, "old") }
    if each(true, false) {
      for page in ["keys.html", "sheets.html"] {
        if page != name { write_file("set/{page}", "old") }
      }
    }

    targets: List<Path> = [
      "notes.txt", "keys.html", "sheets.html", "folder", "nowhere", "../outside.txt", "/dev/null",
    ]
    make_link("set/{name}", to: targets[each(0..targets.size)])
    expect_refused_with_no_change(arguments, name)
  })
}

test "the folder itself may be a link" with scenarios {
  with_tool(() => {
    write_file("term/keys.html", "the old keys")
    make_link("set", to: "term")
    expect run_command("class easy --students 1 --out set").exit_code == 0
    expect_saved("term", deal([:easy], 1, 1))
  })
}
