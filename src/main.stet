// The command line of which-box-can-go.
import cli
import io
import ./class_set
import ./dealing { deal }
import ./key
import ./levels { Level, OutOfNumbers, make_puzzle, number_after }
import ./names { puzzle_name }
import ./saving { save_batch, save_class_set }
import ./sheet

type Number = Int where it >= 1
type Students = Int where 1 <= it <= 200

// `class` takes 1 to 6 levels. The two limits are on two types because only the upper one may have
// a message of its own. If the lower one shared it, the help would show `[LEVEL...]`, as optional.
type AtLeastOneLevel = List<Level> where it.size > 0
type Levels = AtLeastOneLevel where it.size <= 6, "has to be given 1 to 6 times"

// The help is made from the comments on the next three types, and from their names. That's why the
// list that `class` takes is called `level`: the help and the errors show it as LEVEL.

// Makes balance puzzles as SVG pages. LEVEL is easy, medium or hard, and NUMBER is any whole
// number from 1 up. The same two always give the same puzzle.
type Command =
  | sheet(level: Level, number: Number)  // print a puzzle's sheet
  | key(level: Level, number: Number)    // print its key
  | save(level: Level, Batch)            // save the sheets and keys of several puzzles
  // save a class set to print, and print its marking list. 1 to 6 levels are needed
  | class(level: Levels, Class)

data Batch {
  out: cli.File,      // the folder to save them in
  first: Number = 1,  // the first puzzle's number
  count: Number = 1,  // how many puzzles to make
}

data Class {
  students: Students,  // how many students there are. Each gets a puzzle for each LEVEL
  out: cli.File,       // the folder to save keys.html and sheets.html in
  first: Number = 1,   // the number that each level counts up from
  // begin sheets.html with this puzzle of the first LEVEL and its key, as a worked example. No
  // student gets a stack of its shape
  example: Number?,
}

Command is cli.Cli
Batch is cli.Cli { out as "-o --out FOLDER" }
Class is cli.Cli { out as "-o --out FOLDER", example as "--example NUMBER" }

fn run(command: Command) {
  match command {
    :sheet(level, number) => {
      stack = make_puzzle(level, number).stack
      io.write_stdout(sheet.draw(stack, puzzle_name(level, number)).xml())
    }
    :key(level, number) => {
      puzzle = make_puzzle(level, number)
      io.write_stdout(key.draw(puzzle, puzzle_name(level, number)).xml())
    }
    :save(level, batch) => {
      last = number_after(batch.first, steps: batch.count - 1)
      save_batch(batch.out.path(), level, batch.first, last)
    }
    :class(levels, class) => {
      set = deal(levels, class.students, class.first, class.example)
      save_class_set(class.out.path(), set)
      io.write_stdout(class_set.marking_list(set))
    }
  }
}

fn main() -> u8 {
  command = cli.read<Command>("which-box-can-go") catch e { return cli.report(e) }
  run(command) catch e {
    return match e {
      OutOfNumbers(_) =>
        cli.report(cli.invalid("which-box-can-go", "the last puzzle's number would be too large"))
      io.Error(error) => io.report(1, "which-box-can-go: {error}")
    }
  }

  0
}
