// Saving while the editor runs, and what the screen says about it.
import server/scenarios {
  becomes_true, read_file, remove_file, set_disk_fault, start_command, wait, write_file,
}
import /src/keystrokes { ctrl_z, home, right }
import /src/samples { pulses_of }
import /src/score { Score }
import ./helpers {
  Other, Step, contents_of, has_left_screen, has_printed, open_piece, piece_has, piece_opens_as,
  play, press, score_in, screen, take_steps,
}

with scenarios

test "the work is saved within a second, without quitting" {
  play(() => {
    open_piece().type_text("123")
    expect becomes_true(1s, () => piece_has("1 2 3"))
  })
}

test "the last keys are saved before Ctrl-Z suspends the program" {
  play(() => {
    program = open_piece()
    program.type_text("12{ctrl_z}")
    expect becomes_true(1s, () => has_left_screen(program))
    expect piece_has("1 2")
  })
}

test "Ctrl-Z keeps the mark" {
  play(() => {
    program = open_piece()
    program.type_text("345{home}v{right}{ctrl_z}")
    expect becomes_true(1s, () => has_left_screen(program))
    program.signal(:cont)
    press(program, "", "Marked 1 to 2")
    program.type_text("bq")
    expect program.wait_for_exit(2s) == 0
    expect score_in("piece.txt") == Score { pulses: pulses_of("3b 4b 5") }
  })
}

test "no control key keeps a change out of the file for a second" {
  play(() => {
    program = open_piece()

    // After Home, even Ctrl-H deletes nothing.
    program.type_text("12{home}{Char(u8(each(0..32)))}")
    wait(1s)
    expect piece_has("1 2")
  })
}

test "a save that failed is tried again, with no key pressed" {
  play(() => {
    program = open_piece()
    set_disk_fault(:full)
    press(program, "789", "Not saved")
    set_disk_fault(:ok)
    expect becomes_true(1s, () => piece_has("7 8 9") and screen(program).contains("Saved"))
  })
}

test "the screen says why a save failed, however long the file's name is" {
  play(() => {
    program = start_command("{"a".repeat(each(1, 60, 200))}/piece.txt", has_terminal: true)
    press(program, "", "Melody")
    press(program, "789", "no such file or folder")
  })
}

test "saved work whose file has gone is shown as unsaved, and written at the end" {
  play(() => {
    program = open_piece()
    program.type_text("789")
    expect becomes_true(1s, () => piece_has("7 8 9"))
    remove_file("piece.txt")
    expect becomes_true(1s, () => screen(program).contains("Not saved"))
    program.type_text("q")
    expect program.wait_for_exit(2s) == 0 and piece_has("7 8 9")
  })
}

test "O brings back saved work that something else has replaced" {
  play(() => {
    program = open_piece()
    program.type_text("789")
    expect becomes_true(1s, () => piece_has("7 8 9"))
    write_file("piece.txt", contents_of(each(Other.all)))
    press(program, "", "O overwrites")
    press(program, "O", "Saved")
    expect piece_has("7 8 9")
  })
}

test "O drops the mark, and still overwrites the file, even right after Esc" {
  play(() => {
    program = open_piece()
    write_file("piece.txt", "shopping list")
    press(program, "12v", "O overwrites it")
    expect screen(program).contains("Marked 2 to 2")
    press(program, each("O", "\x1bO"), "Saved")
    expect piece_has("1 2") and not screen(program).contains("Marked")
  })
}

test "O stops a rehearsal when it overwrites the file, and isn't a step of undo" {
  play(() => {
    program = open_piece()
    program.type_text("345")
    expect becomes_true(1s, () => piece_has("3 4 5"))
    write_file("piece.txt", "my list")
    press(program, "", "Not saved")
    program.type_text(" ")
    wait(1s)
    press(program, "O", "Saved")
    stopped = screen(program)
    wait(500ms)
    expect screen(program) == stopped and piece_has("melody:\n  3 4 5\n")

    program.type_text("uq")
    expect program.wait_for_exit(2s) == 0 and piece_has("melody:\n  3 4\n")
  })
}

test "O keeps the mark if there's nothing to overwrite" {
  play(() => {
    program = open_piece()
    press(program, "345{home}v{right}", "Marked 1 to 2")
    press(program, "", "Saved")
    program.type_text("O")
    wait(1s)
    expect screen(program).contains("Marked 1 to 2")
  })
}

test "Alt and O in one sequence drop the mark, but don't overwrite the file" {
  play(() => {
    program = open_piece()
    write_file("piece.txt", "my list")
    press(program, "12v", "O overwrites it")
    program.type_text("\x1b[79;3u")
    wait(1s)
    expect read_file("piece.txt") == "my list" and not screen(program).contains("Marked")
  })
}

test "of two copies that save at once, one wins and the other asks" {
  play(() => {
    (first, second) = (open_piece(), open_piece())
    first.type_text("11")
    second.type_text("22")
    expect becomes_true(
      2s,
      () => [first, second].any(each => screen(each).contains("O overwrites")),
    )

    (loser, lost) = if piece_has("1 1") { (second, "2 2") } else { (first, "1 1") }
    expect screen(loser).contains("O overwrites") and not piece_has(lost)
    press(loser, "O", "Saved")
    expect piece_has(lost)
  })
}

test "whatever happens to the file, Saved is true, and the work ends up there or printed" (
  steps: List<Step>,
) {
  set_time_limit(120s)
  play(() => {
    program = open_piece()
    score = take_steps(program, steps)
    program.type_text("q")
    outcome = (program.wait_for_exit(2s), has_printed(program, score))
    expect outcome == if piece_opens_as(score) { (0, false) } else { (1, true) }
  })
}
