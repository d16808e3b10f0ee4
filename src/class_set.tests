import ./dealing { deal }
import ./levels { make_puzzle }

test "a line gives every piece that each wrong choice tips, highest first, with its own side" {
  expect marking_list(deal([:hard], 2, 1)) == """
    student 1, hard 1: take C; A tips q right, p right; B tips s left; D tips u left, t left; E tips q left, p left
    student 2, hard 2: take A; B tips v right, u right, t right; C tips v left; D tips x right, w right, r left, q left, p left; E tips r left, q left, p left

    """
}

test "the example's line comes first, in the same form as a student's" {
  expect marking_list(deal([:easy], 1, 1, example: 900)) == """
    example, easy 900: take A; B tips r left, q left; C tips r left
    student 1, easy 1: take C; A tips q right, p right; B tips q left, p left

    """
}

// Returns what's in a file's body, without the lines that name the students, and then those names.
fn pages_and_students(file: Str) -> (Text, Text) {
  (_, some(body)) = file.cut_text("<body>\n") else panic("the file has no body")
  var pages = "", students = List<Text>()
  for line in body.cut_text("</body>").0.lines() {
    if line.contains(`class="student"`) {
      students.push((line.cut('>').1 else never).trim_suffix("</text>"))
    } else {
      pages.add("{line}\n")
    }
  }

  (pages, students.join(", "))
}

test "each file has the single pages in dealing order, with only the students added" {
  set = deal([:easy, :medium], 2, 7)
  puzzle_names = ["7 (easy)", "7 (medium)", "8 (easy)", "8 (medium)"]
  var single_sheets = "", single_keys = ""
  for at, name in puzzle_names {
    single_sheets.add(sheet.draw(set[at].puzzle.stack, name).xml())
    single_keys.add(key.draw(set[at].puzzle, name).xml())
  }

  students: Text = "Student 1, Student 1, Student 2, Student 2"
  expect pages_and_students(sheets(set)) == (single_sheets, students)
  expect pages_and_students(keys(set)) == (single_keys, students)
}

test "the example's sheet and key come once, before the students' sheets, and not among the keys" {
  plain = deal([:medium, :easy], 2, 7)
  set = deal([:medium, :easy], 2, 7, example: 900)
  example = make_puzzle(:medium, 900)
  example_pages =
    sheet.draw(example.stack, "900 (medium)").xml() + key.draw(example, "900 (medium)").xml()

  (student_pages, students) = pages_and_students(sheets(plain))
  expect pages_and_students(sheets(set))
    == (example_pages + student_pages, "Worked example, Worked example, {students}")
  expect keys(set) == keys(plain)
}
