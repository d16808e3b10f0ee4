// Checks that the numbered puzzles haven't changed. A teacher may print a key long after its sheet,
// so if this fails, mend the change and leave the fingerprints alone.
//
// It pins the puzzles and not the pages, so the drawing is free to change. It's a script because
// that many searches would be slow in a test.
import codec
import sha256
import /src/levels { Level, make_puzzle }

data Pin { level: Level, first: Int, count: Int, fingerprint: Text }

const near_32_bits = (1 << 32) - 10
const near_the_end = Int.max_value() - 19

const pins: List<Pin> = [
  Pin { level: :easy, first: 1, count: 1000, fingerprint: "e3f9e7868b29fb24" },
  Pin { level: :easy, first: near_32_bits, count: 20, fingerprint: "a17ba5fa2d235581" },
  Pin { level: :easy, first: near_the_end, count: 20, fingerprint: "90047cafff2e06ae" },
  Pin { level: :medium, first: 1, count: 1000, fingerprint: "65d805505077463c" },
  Pin { level: :medium, first: near_32_bits, count: 20, fingerprint: "25e856a7f260dc3c" },
  Pin { level: :medium, first: near_the_end, count: 20, fingerprint: "26d7f427996b5db5" },
  Pin { level: :hard, first: 1, count: 1000, fingerprint: "4f06973c58172cf0" },
  Pin { level: :hard, first: near_32_bits, count: 20, fingerprint: "2b3e62cb32d164d9" },
  Pin { level: :hard, first: near_the_end, count: 20, fingerprint: "e92ac2a95533fb52" },
]

fn describe(level: Level, number: Int) -> Text {
  puzzle = make_puzzle(level, number)
  pieces = puzzle.stack.pieces.map(piece => {
    "{piece.kind.name} {piece.weight} kg, {piece.left()} to {piece.right()}, row {piece.bottom}"
  })

  place = puzzle.stack.uncovered_boxes().find(puzzle.answer) else never
  "{pieces.join("; ")}; answer {place}\n"
}

fn fingerprint_of(pin: Pin) -> Text {
  var hash = sha256.Sha256.new()
  for done in 0..pin.count { hash.add(describe(pin.level, pin.first + done)) }
  codec.hex(hash.digest()[..8])
}

fn main() -> u8 {
  var exit_code: u8 = 0
  for pin in pins {
    found = fingerprint_of(pin)
    if found != pin.fingerprint {
      Console.print(
        "The {pin.count} {pin.level.name} puzzles from {pin.first} have changed: {pin.fingerprint} is now {found}"
      )
      exit_code = 1
    }
  }

  exit_code
}
