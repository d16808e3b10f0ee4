// The command line of which-box-can-go.
import cli
import io
import ./key
import ./levels { Level, make_puzzle, name_of }
import ./sheet

type Number = Int where it >= 1

// Makes balance puzzles as SVG pages. LEVEL is easy, medium or hard, and NUMBER is any whole
// number from 1 up. The same two always give the same puzzle.
type Command =
  | sheet(level: Level, number: Number)  // print a puzzle's sheet
  | key(level: Level, number: Number)    // print its key
  | save(level: Level, Batch)            // save the sheets and keys of several puzzles

data Batch {
  out: cli.File,      // the folder to save them in
  first: Number = 1,  // the first puzzle's number
  count: Number = 1,  // how many puzzles to make
} where count - 1 <= Int.max_value() - first, "the last puzzle's number would be too large"

Command is cli.Cli
Batch is cli.Cli { out as "-o --out FOLDER" }

// The key is saved first, so that a run that's cut short never leaves a sheet without its key.
fn save_puzzle(folder: Path, level: Level, number: Number) {
  puzzle = make_puzzle(level, number)
  name = name_of(level, number)
  io.save("{folder}/{level.name}-{number}-key.svg", key.draw(puzzle, name).xml())
  io.save("{folder}/{level.name}-{number}-sheet.svg", sheet.draw(puzzle.stack, name).xml())
}

fn run(command: Command) {
  match command {
    :sheet(level, number) =>
      io.write_stdout(sheet.draw(make_puzzle(level, number).stack, name_of(level, number)).xml())
    :key(level, number) =>
      io.write_stdout(key.draw(make_puzzle(level, number), name_of(level, number)).xml())
    :save(level, batch) => {
      folder = batch.out.path()
      io.make_folders(folder)
      for done in 0..batch.count { save_puzzle(folder, level, batch.first + done) }
    }
  }
}

fn main() -> u8 {
  command = cli.read<Command>("which-box-can-go") catch e { return cli.report(e) }
  run(command) catch e { return io.report(1, "which-box-can-go: {e}") }

  0
}
