import file_details
import system { FakeDisk }
import ./notation
import ./samples { figure, pulses_of }
import ./score { Limits, Pulse }
import ./sessions { screen_of }

with Fs, Disk, FileInfo, FileControl = FakeDisk.new()

fn sheet_of(pulses: Str, allowed: Limits = Limits {}) -> Text {
  text_of(App.new(Score { pulses: pulses_of(pulses), limits: allowed }))
}

test "a sheet has the limits and the screen's rows, without the pins" {
  expect sheet_of(figure) == samples.figure_sheet
}

test "a sheet has a system for every 16 pulses, with its brackets" {
  expect sheet_of("{figure} {figure} 5p 6b 7s 5p 7s 6b 5p 7s {figure}") == samples.repeats_sheet
}

test "flags stay, and are counted" {
  expect sheet_of("3 4 5", Limits { strokes: 4, leap: 1 }) == samples.flagged_sheet
  expect sheet_of("3 4 5 .").lines()[1] == "Strokes in a row: 2. Widest leap: 3. 1 pulse flagged."
}

test "a count of thousands has no comma" {
  expect sheet_of("3 4 ".repeat(500)).lines()[1].ends_with(". 1000 pulses flagged.")
}

test "holds, rests and the tenth key line up" {
  expect sheet_of("3 - 10s .") == samples.tenth_key_sheet
}

// The words in one of the eight rows, through all the systems.
fn words_in_row(text: Str, row: Size) -> List<Text> {
  text.lines()[2..]
    .chunks(9)
    .list()
    .flat_map(rows => rows[1 + row].words().list()[1..].map(word => "{word}"))
}

test "any sheet reads back as the melody and both parts, with each pulse once and in order" (
  first: Pulse,
  cell: List<Pulse>,
  times: u8,
  allowed: Limits,
) {
  score = Score { pulses: [first] + cell.first_items(20).repeat(times % 6), limits: allowed }
  app = App.new(score)
  text = text_of(app)
  expect text.lines().size == 2 + 9 * score.pulses.size.ceil_div(16)
  expect text.ends_with("\n") and not text.contains(" \n")
  expect words_in_row(text, 4) == score.pulses.map(pulse => pulse.sign().text()) + ["↺"]
  for part in app.parts {
    expect words_in_row(text, if part.player is :polos { 3 } else { 5 })
      == List.filled_by(part.signs.size, at => {
        "{if limits.is_flagged(part.signs, at, allowed) { "!" } else { "" }}{part.signs[at].text()}"
      })
  }
}

test "after any commands, the rows are the screen's, whatever the cursor and the mark" (
  pulses: List<Pulse>,
  commands: List<app.Command>,
) {
  var editor = App.new(Score { pulses })
  for command in commands.first_items(12) { editor.apply(command) }
  screen = screen_of(editor, rows: 200)
  text = text_of(editor)
  expect text == text_of(App.new(editor.score))

  // The screen has room for 24 systems.
  rows = text.lines()[2..].chunks(9).list().flat_map(rows => rows[1..].map(row => copy row))
  if rows.size <= 24 * 8 {
    expect rows == screen.lines()[2..2 + rows.size].map(row => "{row.replace("*", " ").trim_end()}")
  }
}

fn write_melody(pulses: Str, score_path: Path = "s.txt") -> SheetOutcome {
  write(App.new(Score { pulses: pulses_of(pulses) }), score_path)
}

test "a later sheet takes the place of a longer one, but an empty cycle's doesn't" {
  expect write_melody("") == :no_melody and not io.exists(path)
  expect write_melody("{figure} ".repeat(4)) == :written and write_melody("1 2") == :written
  expect write_melody("") == :no_melody and io.read_text(path) == sheet_of("1 2")
}

test "a sheet that an editor has saved is replaced too, and so is a blank file" {
  earlier = sheet_of(figure)
  io.save(path, each("{earlier}Slowly!", "\u{feff}{earlier.replace("\n", "\r\n")}", "", " \n"))
  expect write_melody("1 2") == :written and io.read_text(path) == sheet_of("1 2")
}

test "any other file is left alone" {
  score = notation.write(Score { pulses: pulses_of(figure) })
  picture: List<u8> = [0xff, 0xd8, 0xff]
  theirs = each(
    copy "shopping list".bytes,
    score.into_bytes(),
    concat([title, "s to print"]),
    concat(["\nmy list\n", title]),
    picture,
  )
  io.save(path, theirs)
  expect write_melody("1 2") == :not_a_sheet and io.read(path) == theirs
}

test "so is a folder, a pipe or a broken link" {
  match each(0..3) {
    0 => io.make_folders(path)
    1 => file_details.make_pipe(path, 0o666)
    else => file_details.make_symlink("elsewhere.txt", path)
  }

  before = io.list(".")
  expect write_melody("1 2") == :not_a_sheet and io.list(".") == before
}

test "a link is followed to a sheet, and to nothing else" {
  file_details.make_symlink("elsewhere.txt", path)
  io.save("elsewhere.txt", "shopping list")
  expect write_melody("1 2") == :not_a_sheet and io.read_text("elsewhere.txt") == "shopping list"
  io.save("elsewhere.txt", sheet_of(figure))
  expect write_melody("1 2") == :written and io.read_text("elsewhere.txt") == sheet_of("1 2")
}

test "the score's file is left alone under any name, even if it's missing or blank" {
  io.make_folders("folder")
  file_details.make_symlink(path, "link.txt")
  file_details.make_symlink(".", "here")
  if each(false, true) { io.save(path, "") }
  names: List<Path> = [
    path,
    "./kotekan-sheet.txt",
    "folder/../kotekan-sheet.txt",
    "here/kotekan-sheet.txt",
    "link.txt",
  ]
  before = io.list(".")
  expect write_melody("1 2", names[each(0..5)]) == :is_score_file and io.list(".") == before
}

test "nor does a link lead the sheet to the score's file" {
  file_details.make_symlink("s.txt", path)
  expect write_melody("1 2") == :not_a_sheet and not io.exists("s.txt")
  io.save("s.txt", "")
  expect write_melody("1 2") == :is_score_file and io.read_text("s.txt") == ""
}

test "a score that can't be saved still gets a sheet" {
  io.save("file", "")
  io.make_folders("locked")
  file_details.chmod("locked", 0)
  file_details.make_symlink("loop", "loop")
  names: List<Path> = ["missing/s.txt", "file/s.txt", "locked/s.txt", "loop"]
  expect write_melody("1 2", names[each(0..4)]) == :written
}

test "a full disk is reported, and leaves the earlier sheet" {
  _ = write_melody("1 2")
  Fs.free_bytes = 0
  expect write_melody(figure) == :failed(:full) and io.read_text(path) == sheet_of("1 2")
}

test "a power cut leaves the new sheet, or the old one if it wasn't reported as written" {
  _ = write_melody("1 2")
  Disk.power_loss_after = each(0..12)
  outcome = write_melody(figure)
  Disk.restart(each(0..10))
  found = io.read_text(path)
  expect found == sheet_of(figure) or (found == sheet_of("1 2") and outcome is :failed(_))
}
