// Writing the practice sheet with w.
import server/scenarios { read_file, set_disk_fault, wait, write_file }
import /src/keystrokes { down, end, figure_keys, home, page_down, repeats_keys, right }
import /src/samples { pulses_of }
import /src/score { Pulse, Score }
import /src/sessions { system_starts }
import ./helpers {
  Other, all_files, contents_of, open_piece, play, press, score_in, screen, sheet_name,
  terminal_after,
}

with scenarios

const was_written = "The practice sheet was written to kotekan-sheet.txt."

test "w writes the sheet, and the screen names it" {
  play(() => {
    (keys, expected) = each((figure_keys, samples.figure_sheet), ("345]]<<", samples.flagged_sheet))
    press(open_piece("s.txt"), "{keys}w", was_written)
    expect read_file(sheet_name) == expected
  })
}

test "w drops the mark, leaves the cursor, and isn't a step of undo" {
  play(() => {
    program = open_piece("s.txt")
    press(program, "{repeats_keys}{each("", "\x1b")}w", was_written)
    expect screen(program).contains("Pulse 32 of 32") and not screen(program).contains("Marked")
    expect read_file(sheet_name) == samples.repeats_sheet

    press(program, "u{home}", "Pulse 1 of 24")
    program.type_text("q")
    expect program.wait_for_exit(2s) == 0 and read_file(sheet_name) == samples.repeats_sheet
  })
}

test "w stops a rehearsal where it is" {
  play(() => {
    program = open_piece("s.txt")
    press(program, "1234567 w", was_written)
    wait(1s)
    expect screen(program).contains("Pulse 1 of 7")
  })
}

test "the sheet is the same on a terminal of any size" {
  play(() => {
    program = open_piece("s.txt")
    (columns, rows) = each((200, 50), (30, 8))
    program.resize(columns, rows)
    wait(100ms)
    program.type_text("{repeats_keys}wq")
    expect program.wait_for_exit(2s) == 0 and read_file(sheet_name) == samples.repeats_sheet
  })
}

test "a system on the screen doubles at 142 columns, but the sheet's doesn't" {
  play(() => {
    (columns, title) = each((141, "Pulse 17 of 40"), (142, "Pulse 33 of 40"))
    program = open_piece()
    program.resize(columns, 24)
    wait(100ms)
    program.type_text("{"12".repeat(20)}{home}{page_down}w")
    wait(1s)
    expect terminal_after(program.terminal_output(), columns).frame(0).text().contains(title)
    expect system_starts(read_file(sheet_name) else "") == [1, 17, 33]
  })
}

test "a later run brings the sheet up to date, even with another piece" {
  play(() => {
    first = open_piece("s.txt")
    first.type_text("{repeats_keys}wq")
    expect first.wait_for_exit(2s) == 0
    press(open_piece("s.txt"), "v{end}x3-0.{home}{right}{right}{down}w", was_written)
    expect read_file(sheet_name) == samples.tenth_key_sheet

    write_file("pieces/other.txt", "")
    press(open_piece("pieces/other.txt"), "{figure_keys}w", was_written)
    expect read_file(sheet_name) == samples.figure_sheet
  })
}

test "an empty cycle has no sheet, and nothing but w writes one" {
  play(() => {
    program = open_piece("s.txt")
    press(program, "w", "There's no melody to write.")
    program.type_text("345{each("", "W", "\x17", "\x1bw", "\x1b[200~w\x1b[201~")}q")
    expect program.wait_for_exit(2s) == 0 and all_files().keys() == ["s.txt"]
  })
}

test "the sheet has the keys before w, and none that come right after it" {
  play(() => {
    program = open_piece("s.txt")
    program.type_text("345]]<<w67q")
    expect program.wait_for_exit(2s) == 0 and read_file(sheet_name) == samples.flagged_sheet
  })
}

test "the sheet shows the screen's score, whatever has become of its file" {
  play(() => {
    program = open_piece("s.txt")
    write_file("s.txt", contents_of(each(Other.all)))
    press(program, "345]]<<", "Not saved")
    press(program, "w", was_written)
    program.type_text("q")
    expect program.wait_for_exit(2s) == 1 and read_file(sheet_name) == samples.flagged_sheet
  })
}

test "if the sheet can't be written, the screen says why and the work goes on" {
  play(() => {
    program = open_piece("s.txt")
    set_disk_fault(:full)
    press(program, "345vw", "Can't write sheet: the disk is full.")
    expect not screen(program).contains("Marked")
    set_disk_fault(:ok)
    write_file(sheet_name, "shopping list")
    press(program, "w", "isn't a sheet")
    program.type_text("O6q")
    expect program.wait_for_exit(2s) == 0 and read_file(sheet_name) == "shopping list"
    expect score_in("s.txt") == Score { pulses: pulses_of("3 4 5 6") }
  })
}

test "a score that has the sheet's name keeps its file, saved yet or not" {
  play(() => {
    program = open_piece(sheet_name)
    press(program, "345w", "this score's own file")
    press(program, "6", "Saved")
    press(program, "w", "this score's own file")
    program.type_text("q")
    expect program.wait_for_exit(2s) == 0
    expect score_in(sheet_name) == Score { pulses: pulses_of("3 4 5 6") }
  })
}

test "of two runs that write a sheet at once, one wins and the other says so" {
  play(() => {
    (first, second) = (open_piece("a.txt"), open_piece("b.txt"))
    press(first, figure_keys, "Pulse 8 of 8")
    press(second, "345]]<<", "Widest leap: 1")
    wait(1s)
    set_disk_fault(:slow(each(1ms, 100ms)))
    for program in [first, second] { program.type_text("w") }
    wait(10s)

    has_first_won = read_file(sheet_name) == samples.figure_sheet
    expect has_first_won or read_file(sheet_name) == samples.flagged_sheet
    (winner, loser) = if has_first_won { (first, second) } else { (second, first) }
    expect screen(winner).contains(was_written) and screen(loser).contains("Can't write")
    set_disk_fault(:ok)
    press(loser, "w", was_written)
    expect read_file(sheet_name)
      == if has_first_won { samples.flagged_sheet } else { samples.figure_sheet }
  })
}
