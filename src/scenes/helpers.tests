// What the scenes share. A scene is a test that runs the real main on a simulated machine, where
// waiting takes no time.
import extra/tui
import server/scenarios {
  HostProcess, becomes_true, main_host, read_file, read_file_bytes, remove_file, start_command,
  wait, write_file,
}
import /src/keystrokes { ctrl_c, go_to }
import /src/main
import /src/notation
import /src/samples { pulses_of, text_of }
import /src/score { Score }

pub fn play(scene: fn()) { scenarios.run(main.main, autostart: false, scene) }

const leave_screen = "\x1b[?1049l"

// A terminal, with the screen and the modes that this output gives it.
pub fn terminal_after(output: Str, columns: Size = 80) -> tui.Pane {
  var pane = tui.Pane.new(columns, 24, 0)
  _ = pane.push(output.bytes)
  pane
}

pub fn screen(program: HostProcess) -> Text {
  terminal_after(program.terminal_output()).frame(0).text()
}

// Unlike `screen`, this still gives what the program showed last once it has ended.
pub fn last_screen(program: HostProcess) -> Text {
  terminal_after(program.terminal_output().cut_text(leave_screen).0).frame(0).text()
}

// Types the keys, and waits for the screen to show the text.
pub fn press(program: HostProcess, keys: Str, expected: Str) {
  program.type_text(keys)
  expect becomes_true(2s, () => screen(program).contains(expected))
}

pub fn open_piece(path: Str = "piece.txt") -> HostProcess {
  program = start_command(path, has_terminal: true)
  press(program, "", "Melody")
  program
}

pub fn has_left_screen(program: HostProcess) -> Bool {
  program.terminal_output().contains(leave_screen)
}

// Returns as soon as it's there, so that the last keys are seldom saved yet.
pub fn wait_for_melody(program: HostProcess, score: Score) {
  row = "Melody {text_of(score.pulses.map(pulse => pulse.sign()))}"
  for _ in 0..500 {
    if screen(program).lines().any(line => line.words().list().join(" ").starts_with(row.trim())) {
      return
    }

    wait(2ms)
  }

  panic("the melody wasn't shown")
}

// Each is a path to open, and where the work ends up. Only the first can be saved.
pub const places = [("piece.txt", "piece.txt"), ("missing/piece.txt", "kotekan-rescue/1.txt")]

pub const sheet_name = "kotekan-sheet.txt"

pub fn piece_has(text: Str) -> Bool {
  read_file("piece.txt") is some(saved) and saved.contains(text)
}

pub fn score_in(path: Str) -> Score? {
  some(notation.read(try read_file(path))) catch _ { none }
}

pub fn all_files() -> Map<Text, List<u8>> { main_host().edit_disk(disk => disk.files) }

pub type Other = text | picture | another_score

pub fn contents_of(other: Other) -> List<u8> {
  match other {
    :text => copy "shopping list".bytes
    :picture => [0xff, 0xd8, 0xff]
    :another_score => notation.write(Score { pulses: pulses_of("1 2s") }).into_bytes()
  }
}

pub fn piece_opens_as(score: Score) -> Bool {
  bytes = read_file_bytes("piece.txt") else []
  text = bytes.utf8() else return false
  if text.is_blank() {
    score == Score {}
  } else {
    (notation.read(text) == score) catch _ { false }
  }
}

pub const half_pinned =
  "strokes: 2\nleap: 3\nmelody: 3 4 5 3\npolos: 3 . 5 .\nsangsih: . 4 . 3\npinned: 1 2"

// Leaves the cursor on a note that isn't pinned.
pub fn open_at_third_pulse() -> HostProcess {
  write_file("piece.txt", half_pinned)
  program = open_piece()
  press(program, go_to(3), "Pulse 3 of 4")
  program
}

// What the composer or another program may do while the piece is open.
pub type Step = type_note | overwrite | pause | remove | annotate | cut_short(u8) | put(Other)

// Returns the score that's then on the screen.
pub fn take_steps(program: HostProcess, steps: [Step]) -> Score {
  var score = Score {}
  for step in steps.first_items(12) {
    bytes = read_file_bytes("piece.txt") else []
    match step {
      :type_note => {
        program.type_text("7")
        score.pulses += pulses_of("7")
      }
      :overwrite => program.type_text("O")
      :pause => {
        wait(1s)
        expect screen(program).contains("Saved") == piece_opens_as(score)
      }
      :remove => if read_file_bytes("piece.txt") is not none { remove_file("piece.txt") }
      :annotate => write_file("piece.txt", concat([bytes, "# a remark\n"]))
      :cut_short(size) => write_file("piece.txt", bytes.first_items(size))
      :put(other) => write_file("piece.txt", contents_of(other))
    }
  }

  score
}

pub type Ending = quit | interrupt | close_terminal | end_input | term | int | hup | quit_signal

// This is as near as a simulated terminal comes to it. test/real_terminal.py closes a real one.
pub fn close_terminal(program: HostProcess) {
  program.close_input()
  program.signal(:hup)
}

pub fn end_run(program: HostProcess, ending: Ending, score: Score) {
  // A signal would overtake keys that haven't been read yet, and those were never on the screen.
  if ending is not :quit and ending is not :interrupt { wait_for_melody(program, score) }
  match ending {
    :quit => program.type_text("q")
    :interrupt => program.type_text(ctrl_c)
    :close_terminal => close_terminal(program)
    :end_input => program.close_input()
    :term => program.signal(:term)
    :int => program.signal(:int)
    :hup => program.signal(:hup)
    :quit_signal => program.signal(:quit)
  }
}

pub fn has_printed(program: HostProcess, score: Score) -> Bool {
  program.terminal_output().replace("\r\n", "\n").contains(notation.write(score))
}
