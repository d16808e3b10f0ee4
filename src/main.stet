// The command line of which-box-can-go.
import cli
import io
import ./key
import ./levels { Level, make_puzzle }
import ./sheet

const program = "which-box-can-go"

type Number = Int where it >= 1

// Makes balance puzzles as SVG pages. LEVEL is easy, medium or hard, and each NUMBER from 1 up is
// a puzzle of its own.
type Command =
  | sheet(level: Level, number: Number)  // print a puzzle's sheet
  | key(level: Level, number: Number)    // print its key

Command is cli.Cli

fn name_of(level: Level, number: Number) -> Text { "{number} ({level.name})" }

fn run(command: Command) {
  match command {
    :sheet(level, number) =>
      io.write_stdout(sheet.draw(make_puzzle(level, number).stack, name_of(level, number)))
    :key(level, number) =>
      io.write_stdout(key.draw(make_puzzle(level, number), name_of(level, number)))
  }
}

fn main() -> u8 {
  command = cli.read<Command>(program) catch e { return cli.report(e) }
  run(command) catch e { return io.report(1, "{program}: {e}") }

  0
}
