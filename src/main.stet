// The command line of which-box-can-go.
import cli
import file_changes { PendingFile, SaveOptions }
import io
import ./class_set
import ./dealing { Handout, deal, has_no_give_away, has_no_repeats }
import ./key
import ./levels { Level, OutOfNumbers, make_puzzle, name_of, number_after }
import ./sheet

type Number = Int where it >= 1
type Students = Int where 1 <= it <= 200

// The help only shows a list as needed if its lower limit has no message, so that's a type apart.
type SomeLevels = List<Level> where it.size > 0
type Levels = SomeLevels where it.size <= 6, "has to be given 1 to 6 times"

// Makes balance puzzles as SVG pages. LEVEL is easy, medium or hard, and NUMBER is any whole
// number from 1 up. The same two always give the same puzzle.
type Command =
  | sheet(level: Level, number: Number)  // print a puzzle's sheet
  | key(level: Level, number: Number)    // print its key
  | save(level: Level, Batch)            // save the sheets and keys of several puzzles
  // save a class set to print, and print its marking list. 1 to 6 levels are needed
  | class(level: Levels, Class)

data Batch {
  out: cli.File,      // the folder to save them in
  first: Number = 1,  // the first puzzle's number
  count: Number = 1,  // how many puzzles to make
}

data Class {
  students: Students,  // how many students there are. Each gets a puzzle for each LEVEL
  out: cli.File,       // the folder to save keys.html and sheets.html in
  first: Number = 1,   // the number that each level counts up from
  // begin sheets.html with this puzzle of the first LEVEL and its key, as a worked example. No
  // student gets a stack of its shape
  example: Number?,
}

Command is cli.Cli
Batch is cli.Cli { out as "-o --out FOLDER" }
Class is cli.Cli { out as "-o --out FOLDER", example as "--example NUMBER" }

// The key is saved first, so that a run that's cut short never leaves a sheet without its key.
fn save_puzzle(folder: Path, level: Level, number: Number) {
  puzzle = make_puzzle(level, number)
  name = name_of(level, number)
  io.save("{folder}/{level.name}-{number}-key.svg", key.draw(puzzle, name).xml())
  io.save("{folder}/{level.name}-{number}-sheet.svg", sheet.draw(puzzle.stack, name).xml())
}

fn save_class_set(path: Path, set: [Handout]) {
  proved require has_no_repeats(set), has_no_give_away(set)

  keys = class_set.keys(set)
  sheets = class_set.sheets(set)
  folder = io.Folder.open_or_create(path)

  // Without this, two runs at once could leave the keys of one beside the sheets of the other.
  _lock = folder.lock()

  // No old file changes until both new ones are on the disk. Then the old sheets go first, so that
  // wherever the run stops, they're never beside the new keys.
  with_draft(folder, "keys.html", keys, new_keys => {
    with_draft(folder, "sheets.html", sheets, new_sheets => {
      folder.remove("sheets.html")
      new_keys.commit()
      new_sheets.commit()
    })
  })
}

// Writes a hidden file, which replaces `name` if `finish` commits it, and is otherwise removed. As
// a save would, this fails if `name` is a link, a folder or a file that the user may not write.
fn with_draft(folder: io.Folder, name: Str, text: Str, finish: fn(PendingFile) fails io.Error) {
  file_changes.with_uncommitted_file_in(folder, name, SaveOptions { mode: 0o666 }, draft => {
    if Disk.write_at(draft.file, 0, text) is :failed(reason) { fail folder.error(name, reason) }

    // Some disks only find that they're full at the sync.
    if Disk.sync(draft.file, true) is :failed(reason) { fail folder.error(name, reason) }
    finish(draft)
  })
}

fn run(command: Command) {
  match command {
    :sheet(level, number) =>
      io.write_stdout(sheet.draw(make_puzzle(level, number).stack, name_of(level, number)).xml())
    :key(level, number) =>
      io.write_stdout(key.draw(make_puzzle(level, number), name_of(level, number)).xml())
    :save(level, batch) => {
      last = number_after(batch.first, steps: batch.count - 1)
      folder = batch.out.path()
      io.make_folders(folder)
      for number in batch.first..=last { save_puzzle(folder, level, number) }
    }
    :class(levels, class) => {
      set = deal(levels, class.students, class.first, class.example)
      save_class_set(class.out.path(), set)
      io.write_stdout(class_set.marking_list(set))
    }
  }
}

fn main() -> u8 {
  command = cli.read<Command>("which-box-can-go") catch e { return cli.report(e) }
  run(command) catch e {
    return match e {
      OutOfNumbers(_) =>
        cli.report(cli.invalid("which-box-can-go", "the last puzzle's number would be too large"))
      io.Error(error) => io.report(1, "which-box-can-go: {error}")
    }
  }

  0
}
