// Saves pages in the user's folder. It refuses a link at a file's name, and wherever a run stops,
// it never leaves one class set's keys beside another's sheets.
import file_changes { PendingFile, SaveOptions }
import io
import ./class_set
import ./dealing { Handout, has_no_give_away, has_no_repeats }
import ./key
import ./levels { Level, make_puzzle }
import ./names { puzzle_name }
import ./sheet

// Saves the puzzles from `first` to `last`, and stops at the first page that can't be saved.
pub fn save_batch(folder: Path, level: Level, first: Int, last: Int) {
  io.make_folders(folder)
  for number in first..=last { save_puzzle(folder, level, number) }
}

// The key is saved first, so that a run that's cut short never leaves a sheet without its key.
fn save_puzzle(folder: Path, level: Level, number: Int) {
  puzzle = make_puzzle(level, number)
  name = puzzle_name(level, number)
  io.save("{folder}/{level.name}-{number}-key.svg", key.draw(puzzle, name).xml())
  io.save("{folder}/{level.name}-{number}-sheet.svg", sheet.draw(puzzle.stack, name).xml())
}

// Replaces keys.html and sheets.html as a pair.
pub fn save_class_set(path: Path, set: [Handout]) {
  proved require has_no_repeats(set), has_no_give_away(set)

  keys = class_set.keys(set)
  sheets = class_set.sheets(set)
  folder = io.Folder.open_or_create(path)

  // Without this, two runs at once could leave the keys of one beside the sheets of the other.
  _lock = folder.lock()

  // No old file changes until both new ones are on the disk. Then the old sheets go first, so that
  // wherever the run stops, they're never beside the new keys.
  with_draft(folder, "keys.html", keys, new_keys => {
    with_draft(folder, "sheets.html", sheets, new_sheets => {
      folder.remove("sheets.html")
      new_keys.commit()
      new_sheets.commit()
    })
  })
}

// Writes a hidden file, which replaces `name` if `finish` commits it, and is otherwise removed. As
// a save would, this fails if `name` is a link, a folder or a file that the user may not write.
fn with_draft(folder: io.Folder, name: Str, text: Str, finish: fn(PendingFile) fails io.Error) {
  file_changes.with_uncommitted_file_in(folder, name, SaveOptions { mode: 0o666 }, draft => {
    if Disk.write_at(draft.file, 0, text) is :failed(reason) { fail folder.error(name, reason) }

    // Some disks only find that they're full at the sync.
    if Disk.sync(draft.file, true) is :failed(reason) { fail folder.error(name, reason) }
    finish(draft)
  })
}
