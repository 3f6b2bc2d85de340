// These tests run the real main on a simulated machine, so waiting takes no time.
import extra/tui
import server/scenarios {
  HostProcess, becomes_true, read_file, read_file_bytes, remove_file, run_command, set_disk_fault,
  start_command, write_file,
}

fn screen(program: HostProcess) -> Text {
  var pane = tui.Pane.new(80, 24, 0)
  _ = pane.push(program.terminal_output().bytes)
  pane.frame(0).text()
}

// Types the keys, and waits for the screen to show the text.
fn press(program: HostProcess, keys: Str, expected: Str) {
  program.type_text(keys)
  expect becomes_true(2s, () => screen(program).contains(expected))
}

fn open_piece() -> HostProcess {
  program = start_command("piece.txt", has_terminal: true)
  press(program, "", "Melody")
  program
}

fn has_left_screen(program: HostProcess) -> Bool {
  program.terminal_output().contains("\x1b[?1049l")
}

fn piece_has(text: Str) -> Bool {
  read_file("piece.txt") is some(saved) and saved.contains(text)
}

test "the parts are saved on quitting, and the work carries on from them" with scenarios {
  scenarios.run(main, autostart: false, () => {
    first = open_piece()
    first.type_text("5454\x1b[H\x1b[B]cq")
    expect first.wait_for_exit(2s) == 0 and has_left_screen(first)
    expect piece_has("polos:\n  [. 4]x2\n") and piece_has("sangsih:\n  [5 .]x2\n")

    second = open_piece()
    expect screen(second).contains("5*") and screen(second).contains("Strokes in a row: 3")
  })
}

test "the work is saved within a second, without quitting" with scenarios {
  scenarios.run(main, autostart: false, () => {
    open_piece().type_text("123")
    expect becomes_true(1s, () => piece_has("1 2 3"))
  })
}

test "the last keys are saved after Ctrl-C, which isn't a success" with scenarios {
  scenarios.run(main, autostart: false, () => {
    program = open_piece()
    program.type_text("12\x03")
    expect program.wait_for_exit(2s) == 130 and piece_has("1 2")
  })
}

test "the last keys are saved after a signal" with scenarios {
  scenarios.run(main, autostart: false, () => {
    program = open_piece()
    press(program, "12", "Saving")
    program.signal(each(:term, :hup))
    expect program.wait_for_exit(2s) is not none and piece_has("1 2") and has_left_screen(program)
  })
}

test "looking at a file doesn't rewrite it" with scenarios {
  scenarios.run(main, autostart: false, () => {
    by_hand = "strokes: 2 leap: 3 melody: 1 . polos: 1 . sangsih: . . pinned: # mine"
    write_file("piece.txt", by_hand)
    program = open_piece()
    program.type_text("\x1b[Cq")
    expect program.wait_for_exit(2s) == 0 and read_file("piece.txt") == by_hand
  })
}

test "a file that isn't a score is left alone" with scenarios {
  scenarios.run(main, autostart: false, () => {
    write_file("piece.txt", "shopping list")
    result = run_command("piece.txt")
    expect result.exit_code == 1 and result.stderr.contains("isn't a valid score")
    expect read_file("piece.txt") == "shopping list"
  })
}

test "so is one that can't be read" with scenarios {
  scenarios.run(main, autostart: false, () => {
    picture: List<u8> = [0xff, 0xd8, 0xff]
    write_file("piece.txt", picture)
    result = run_command("piece.txt")
    expect result.exit_code == 1 and result.stderr.contains("can't read the score")
    expect read_file_bytes("piece.txt") == picture
  })
}

test "quitting doesn't overwrite someone else's change, and prints the work" with scenarios {
  scenarios.run(main, autostart: false, () => {
    program = open_piece()
    write_file("piece.txt", "shopping list")
    program.type_text("789q")
    expect program.wait_for_exit(2s) == 1 and read_file("piece.txt") == "shopping list"
    expect program.terminal_output().contains("  7 8 9")
    expect program.terminal_output().contains("something else has changed the file")
  })
}

test "saved work that something else has replaced is printed at the end" with scenarios {
  scenarios.run(main, autostart: false, () => {
    program = open_piece()
    program.type_text("789")
    expect becomes_true(1s, () => piece_has("7 8 9"))
    write_file("piece.txt", "shopping list")
    program.type_text("q")
    expect program.wait_for_exit(2s) == 1 and read_file("piece.txt") == "shopping list"
    expect program.terminal_output().contains("  7 8 9")
  })
}

test "saved work whose file has gone is shown as unsaved, and written at the end" with scenarios {
  scenarios.run(main, autostart: false, () => {
    program = open_piece()
    program.type_text("789")
    expect becomes_true(1s, () => piece_has("7 8 9"))
    remove_file("piece.txt")
    expect becomes_true(1s, () => screen(program).contains("Not saved"))
    program.type_text("q")
    expect program.wait_for_exit(2s) == 0 and piece_has("7 8 9")
  })
}

test "a save that failed is tried again, with no key pressed" with scenarios {
  scenarios.run(main, autostart: false, () => {
    program = open_piece()
    set_disk_fault(:full)
    press(program, "789", "Not saved")
    set_disk_fault(:ok)
    expect becomes_true(1s, () => piece_has("7 8 9") and screen(program).contains("Saved"))
  })
}

test "of two copies that save at once, one wins and the other asks" with scenarios {
  scenarios.run(main, autostart: false, () => {
    (first, second) = (open_piece(), open_piece())
    first.type_text("11")
    second.type_text("22")
    expect becomes_true(
      2s,
      () => [first, second].any(each => screen(each).contains("O overwrites")),
    )

    (loser, lost) = if piece_has("1 1") { (second, "2 2") } else { (first, "1 1") }
    expect screen(loser).contains("O overwrites") and not piece_has(lost)
    press(loser, "O", "Saved")
    expect piece_has(lost)
  })
}

test "work that can't be saved is printed at the end" with scenarios {
  scenarios.run(main, autostart: false, () => {
    program = open_piece()
    set_disk_fault(:full)
    press(program, "789", "Not saved")
    program.type_text("q")
    expect program.wait_for_exit(2s) == 1 and program.terminal_output().contains("  7 8 9")
  })
}

test "it says so if there's no terminal" with scenarios {
  scenarios.run(main, autostart: false, () => {
    result = run_command("piece.txt")
    expect result.exit_code == 1 and result.stderr.contains("can't use the terminal")
    expect read_file("piece.txt") is none
  })
}
