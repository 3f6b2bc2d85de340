// The mouse changes nothing, and is given back to the terminal.
import extra/tui
import server/scenarios { HostProcess, becomes_true, read_file, wait }
import /src/keystrokes { ctrl_z }
import /src/score { Score }
import ./helpers {
  Ending, end_run, half_pinned, has_left_screen, open_at_third_pulse, open_piece, play, screen,
  terminal_after,
}

with scenarios

// Sends what xterm would, which is arrow keys for the wheel unless the program asked for the mouse.
fn use_mouse(
  program: HostProcess,
  act: tui.MouseAction,
  column: Int,
  row: Int,
  mods: tui.Mods = :plain,
) {
  event = tui.MouseEvent { act, column, row, mods }
  program.type_bytes(terminal_after(program.terminal_output()).encode_event(:mouse(event), 0, 0))
}

fn reports_mouse(program: HostProcess) -> Bool {
  click = tui.MouseEvent { act: :press(:left), column: 0, row: 0, mods: :plain }
  not terminal_after(program.terminal_output()).encode_event(:mouse(click), 0, 0).is_empty()
}

test "the wheel and a click leave the file as it was" {
  play(() => {
    program = open_at_third_pulse()
    row = screen(program).lines().find_where(line => line.contains("Sangsih")) else panic("no lane")
    for _ in 0..3 { use_mouse(program, :scroll_up, 20, row) }
    for _ in 0..3 { use_mouse(program, :scroll_down, 20, row) }
    use_mouse(program, :press(:left), 20, row)
    use_mouse(program, :release(:left), 20, row)
    program.type_text("q")
    expect program.wait_for_exit(2s) == 0 and read_file("piece.txt") == half_pinned
  })
}

test "nothing that the mouse does, anywhere, changes the screen or the file" (
  actions: List<(tui.MouseAction, u8, u8, tui.Mods)>,
) {
  set_time_limit(120s)
  play(() => {
    program = open_at_third_pulse()
    before = screen(program)
    for (act, column, row, mods) in actions.first_items(12) {
      use_mouse(program, act, column % 80, row % 24, mods)
      wait(100ms)
      expect screen(program) == before
    }

    program.type_text("q")
    expect program.wait_for_exit(2s) == 0 and read_file("piece.txt") == half_pinned
  })
}

test "an old terminal's mouse reports aren't taken for the keys that they contain" {
  play(() => {
    program = open_at_third_pulse()

    // After ESC [ M, the button, the column and the row are a byte each.
    for place in u8(33)..=255 {
      for button in " #`a".bytes { program.type_bytes([0x1b, '[', 'M', button, place, place]) }
    }

    program.type_text("q")
    expect program.wait_for_exit(2s) == 0 and read_file("piece.txt") == half_pinned
  })
}

test "half a report from the mouse isn't typed when the terminal closes" {
  play(() => {
    program = open_at_third_pulse()
    program.type_text("\x1b[<64;2")
    wait(100ms)
    end_run(program, each(:close_terminal, :end_input, :term), Score {})
    expect program.wait_for_exit(2s) is not none and read_file("piece.txt") == half_pinned
  })
}

test "the mouse is given back however the run ends" {
  play(() => {
    program = open_piece()
    expect reports_mouse(program)
    end_run(program, each(Ending.all), Score {})
    expect program.wait_for_exit(2s) is not none and not reports_mouse(program)
  })
}

test "the mouse is given back at Ctrl-Z, and taken again afterwards" {
  play(() => {
    program = open_piece()
    program.type_text(ctrl_z)
    expect becomes_true(1s, () => has_left_screen(program)) and not reports_mouse(program)
    program.signal(:cont)
    expect becomes_true(1s, () => reports_mouse(program))
  })
}
