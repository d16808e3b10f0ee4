import ./dealing { deal }
import ./levels { Level, make_puzzle }

// Returns what a puzzle's line says after the student and the puzzle's name.
fn marking_of(level: Level, number: Int) -> Text? {
  line = marking_list(deal([level], 1, number))
  (try line.strip_prefix("student 1, {level.name} {number}: ")).strip_suffix("\n")
}

// A line gives every piece that each wrong choice tips, highest first, with its own side.
test marking_of {
  :easy, 1                 => "take C; A tips q right, p right; B tips q left, p left"
  :easy, 2                 => "take A; B tips r left; C tips r left"
  :easy, 3                 => "take C; A tips q right; B tips q right"
  :easy, 7                 => "take C; A tips q right, p right; B tips q left, p left"
  :easy, 11                => "take A; B tips q left, p left; C tips q left, p left"
  :easy, 12                => "take A; B tips q right; C tips r left, q left"
  :easy, 13                => "take A; B tips q right, p right; C tips q left, p left"
  :easy, 14                => "take C; A tips q right; B tips q right"
  :easy, 19                => "take C; A tips q right, p right; B tips q left"
  :easy, 21                => "take A; B tips r right, q right; C tips r left"
  :easy, 22                => "take C; A tips q right; B tips q right"
  :easy, 159               => "take A; B tips q right; C tips q left"
  :easy, 160               => "take A; B tips q left, p left; C tips q left, p left"
  :easy, 161               => "take C; A tips q right; B tips q right"
  :easy, 162               => "take B; A tips q right, p right; C tips q left"
  :easy, 582               => "take A; B tips q right, p right; C tips q left"
  :easy, 860               => "take C; A tips q right; B tips q right"
  :easy, 900               => "take A; B tips r left, q left; C tips r left"
  :easy, 5252              => "take C; A tips q right, p right; B tips q left, p left"
  :easy, 5254              => "take B; A tips q right, p right; C tips q left, p left"
  :easy, 5255              => "take A; B tips q right; C tips q left"
  :easy, 42464             => "take A; B tips q left, p left; C tips q left, p left"
  :easy, 42466             => "take A; B tips q left; C tips q left, p left"
  :easy, 42467             => "take B; A tips q right, p right; C tips q left, p left"
  :easy, 42468             => "take A; B tips q left; C tips q left"
  :easy, Int.max_value()   => "take A; B tips q left, p left; C tips q left, p left"
  :medium, 1               => "take B; A tips t right, s right, r right, q right; C tips q left; D tips r left, q left, p left"
  :medium, 2               => "take C; A tips q right, p right; B tips s left, r left; D tips q left"
  :medium, 3               => "take C; A tips q right, p right; B tips s left, r left, q right, p right; D tips q left, p left"
  :medium, 499             => "take B; A tips t right; C tips q left, p left; D tips r left, q left, p left"
  :medium, Int.max_value() => "take C; A tips r right, q right; B tips r right, q right; D tips q left, p left"
  :hard, 1                 => "take C; A tips q right, p right; B tips s left; D tips u left, t left; E tips q left, p left"
  :hard, 2                 => "take A; B tips v right, u right, t right; C tips v left; D tips x right, w right, r left, q left, p left; E tips r left, q left, p left"
  :hard, 11                => "take D; A tips q right, p right; B tips s left, r left, q right, p right; C tips u right, t right; E tips q left, p left"
  :hard, 12                => "take D; A tips t right, s right, q right, p right; B tips s left, r left; C tips v right; E tips v left"
  :hard, 92                => "take D; A tips s right, r right, q right, p right; B tips q right, p right; C tips s left, r left; E tips u left, t left"
  :hard, 121               => "take E; A tips q right, p right; B tips q right, p right; C tips s right, r right; D tips u left, t left"
  :hard, 123               => "take D; A tips q right, p right; B tips s right, r right; C tips t left, s left; E tips v left, q left, p left"
}

test "the example's line comes first, and then each student's, in the same form" {
  expect marking_list(deal([:easy], 2, 1, example: 900)) == """
    example, easy 900: take A; B tips r left, q left; C tips r left
    student 1, easy 1: take C; A tips q right, p right; B tips q left, p left
    student 2, easy 2: take A; B tips r left; C tips r left

    """
}

// Returns what's in a file's body, without the pages' labels, and then those labels.
fn pages_and_labels(file: Str) -> (Text, Text) {
  (_, some(body)) = file.cut_text("<body>\n") else panic("the file has no body")
  var pages = "", labels = List<Text>()
  for line in body.cut_text("</body>").0.lines() {
    if line.contains(`class="student"`) {
      labels.push((line.cut('>').1 else never).trim_suffix("</text>"))
    } else {
      pages.add("{line}\n")
    }
  }

  (pages, labels.join(", "))
}

test "each file has the single pages in dealing order, with only the labels added" {
  set = deal([:easy, :medium], 2, 7)
  puzzle_names = ["7 (easy)", "7 (medium)", "8 (easy)", "8 (medium)"]
  var single_sheets = "", single_keys = ""
  for at, name in puzzle_names {
    single_sheets.add(sheet.draw(set[at].puzzle.stack, name).xml())
    single_keys.add(key.draw(set[at].puzzle, name).xml())
  }

  labels: Text = "Student 1, Student 1, Student 2, Student 2"
  expect pages_and_labels(sheets(set)) == (single_sheets, labels)
  expect pages_and_labels(keys(set)) == (single_keys, labels)
}

test "the example's sheet and key come once, before the students' sheets, and not among the keys" {
  plain = deal([:medium, :easy], 2, 7)
  set = deal([:medium, :easy], 2, 7, example: 900)
  example = make_puzzle(:medium, 900)
  example_pages =
    sheet.draw(example.stack, "900 (medium)").xml() + key.draw(example, "900 (medium)").xml()

  (student_pages, labels) = pages_and_labels(sheets(plain))
  expect pages_and_labels(sheets(set))
    == (example_pages + student_pages, "Worked example, Worked example, {labels}")
  expect keys(set) == keys(plain)
}
