// Keys are carried out once each and in order, whether they wait, pause or come right after Esc.
import server/scenarios { HostProcess, becomes_true, read_file, set_disk_fault, wait }
import /src/keystrokes { ctrl_c, ctrl_z, down, home, left, right }
import /src/samples { pulses_of }
import /src/score { Limits, Score }
import ./helpers {
  close_terminal, has_left_screen, last_screen, open_piece, piece_has, places, play, press,
  score_in, screen, sheet_name,
}

with scenarios

type Pause = u8 where it <= 250

// Keys, reports of the mouse, a paste and a reply, as various terminals send them.
const sequences = [
  "\x1b[A", "\x1b[B", "\x1b[C", "\x1bOC", "\x1b[D", "\x1b[F", "\x1b[1~", "\x1b[2~", "\x1b[3~",
  "\x1b[6~", "\x1bOP", "\x1b[15~", "\x1b[[A", "\x1b[1;5C", "\x1b[3$", "\x1b[<64;20;5M",
  "\x1b[<0;7;12m", "\x1b[M`45", "\x1b[200~12x\x1b[201~", "\x1b]11;rgb:00/00/00\x1b\\", "v", "9",
]

// The keys that can begin a sequence after Esc, and some that can't.
const openers = ["[", "]", "P", "O", "_", "x", "\x7f", right, "\x0c"]

// These end no sequence that a terminal sends, apart from the keypad's below.
const followers = ["0", "1", "7", "<", ">", "[", "]", "-", ".", "i", "x", "h", "m", "v", down]
const keypad = ["\x1bOm", "\x1bOv", "\x1bOx"]

fn strokes_shown(program: HostProcess) -> Int {
  after = last_screen(program).cut_text("Strokes in a row: ").1 else panic("no limit is shown")
  after.cut(' ').0.to_int() else panic("the limit isn't a number")
}

fn strokes_in(path: Str) -> Int { (score_in(path) else Score {}).limits.strokes }

// Types the text with a pause after its first `size` bytes.
fn type_with_pause(program: HostProcess, text: Str, size: Size, pause: Duration) {
  program.type_bytes(text.bytes.first_items(size))
  wait(pause)
  if size < text.size { program.type_bytes(text.bytes[size..]) }
}

fn type_slowly(program: HostProcess, keys: [Str]) {
  for key in keys {
    program.type_text(key)
    wait(500ms)
  }
}

// What a run shows and leaves, once `type_keys` has followed the same start.
fn outcome_of(path: Str, is_marked: Bool, type_keys: fn(HostProcess)) -> (Text, Score?) {
  program = open_piece(path)
  press(program, "34567{home}vy{if is_marked { "" } else { "v" }}", "!7")
  wait(1s)
  type_keys(program)
  wait(2s)
  shown = screen(program)
  program.type_text("q")
  expect program.wait_for_exit(2s) == 0
  (shown, score_in(path))
}

// Computing takes no time here, so the slow key is w on a slow disk. Each ] counts a change.
test "whichever keys are waiting, the screen keeps moving, and what it has shown is kept" (
  choices: [u8; 4],
  seconds: u8,
) {
  set_time_limit(120s)
  play(() => {
    (path, kept_in) = each(places)
    program = open_piece(path)
    press(program, "345", "!5")
    set_disk_fault(:slow(40ms))
    others = ["7", "i", "b", "c", "v", "m", " ", "z", left, home, "\x1b[<64;20;5M"]
    program.type_text(choices.map(choice => "{others[choice % others.size]}]w").join("").repeat(50))

    for _ in 0..=seconds % 3 {
      shown = strokes_shown(program)
      wait(1s)
      expect strokes_shown(program) > shown
      if path == kept_in { expect strokes_in(path) >= shown }
    }

    if each(true, false) { close_terminal(program) } else { program.signal(:term) }
    expect program.wait_for_exit(2s) is not none
    expect strokes_in(kept_in) >= strokes_shown(program)
  })
}

test "a pause inside an arrow or a wheel's report makes no difference" {
  play(() => {
    program = open_piece("s.txt")
    program.type_text("345{home}")
    (size, pause) = (each(1..11), each(70ms, 200ms, 250ms))
    for sequence in [right, down, "\x1b[<64;20;5M"] {
      type_with_pause(program, sequence, size, pause)
    }

    program.type_text("q")
    expect program.wait_for_exit(2s) == 0
    expect score_in("s.txt") == Score { pulses: pulses_of("3 4s 5") }
  })
}

test "whichever sequences come, pauses of up to 250 ms between their bytes change nothing" (
  choices: [u8; 4],
  pauses: [Pause; 5],
  is_marked: Bool,
) {
  set_time_limit(120s)
  play(() => {
    keys = choices.map(choice => sequences[choice % sequences.size])
    delayed = outcome_of("a.txt", is_marked, program => {
      for at, byte in keys.join("").bytes {
        program.type_bytes([byte])
        wait(Duration.from_ms(Int(pauses[at % pauses.size])))
      }
    })

    expect delayed == outcome_of("b.txt", is_marked, program => type_slowly(program, keys))
  })
}

test "Esc alone shows within half a second, and a key after that isn't taken for Alt" {
  play(() => {
    program = open_piece()
    press(program, "345v", "Marked")
    program.type_text("\x1b")
    wait(450ms)
    expect not screen(program).contains("Marked")

    type_with_pause(program, "\x1b6", 1, 333ms)
    expect becomes_true(1s, () => piece_has("3 4 5 6"))
  })
}

test "q quits while a passage is marked, or right after Esc" {
  play(() => {
    program = open_piece()
    program.type_text("12v{each("", "\x1b")}q")
    expect program.wait_for_exit(2s) == 0 and piece_has("1 2")
  })
}

test "Ctrl-C and Ctrl-Z work right after an Esc that drops the mark" {
  play(() => {
    program = open_piece()
    program.type_text("12v\x1b{each(ctrl_c, ctrl_z)}")
    expect becomes_true(1s, () => has_left_screen(program)) and piece_has("1 2")
  })
}

test "Alt and an arrow in one sequence work only with a mark, and Ctrl and an arrow never do" {
  play(() => {
    (alt_right, ctrl_right) = ("\x1b[1;3C", "\x1b[1;5C")
    program = open_piece()
    press(program, "345{home}{alt_right}v{ctrl_right}", "Marked 1 to 1")
    wait(1s)
    expect screen(program).contains("Pulse 1 of 3") and screen(program).contains("Marked 1 to 1")
    press(program, alt_right, "Pulse 2 of 3")
    expect not screen(program).contains("Marked")
  })
}

test "Esc, P and 7 together are three keys, and those that follow still work" {
  play(() => {
    program = open_piece("s.txt")
    press(program, "345{home}vy", "Copied")
    for keys in ["\x1bP7", "8", "9", "w", "q"] {
      wait(333ms)
      program.type_text(keys)
    }

    expect program.wait_for_exit(2s) == 0
    expect score_in("s.txt") == Score { pulses: pulses_of("7 8 9 5") }
    expect read_file(sheet_name) is some(sheet) and sheet.contains(" Melody     7   8   9   5 ")
  })
}

test "so are Esc and the keys for the limits" {
  play(() => {
    (keys, melody, limits) = each(
      ("\x1b]7q", "7 4 5", Limits { strokes: 3 }),
      ("\x1b[<67q", "6 7 5", Limits { strokes: 1, leap: 2 }),
    )
    program = open_piece("s.txt")
    press(program, "345{home}v", "Marked")
    program.type_text(keys)
    expect program.wait_for_exit(2s) == 0
    expect score_in("s.txt") == Score { pulses: pulses_of(melody), limits }
  })
}

test "Esc, O and a letter that spell a key of the keypad are taken as that" {
  play(() => {
    program = open_piece()
    press(program, "345v{keypad.join("")}{home}", "Marked 1 to 3")
  })
}

test "whichever keys come together with Esc, they work as if they'd been typed slowly" (
  opener: u8,
  choices: List<u8>,
  is_marked: Bool,
) {
  set_time_limit(120s)
  play(() => {
    keys = ["\x1b", openers[opener % openers.size]]
      + choices.first_items(6).map(choice => followers[choice % followers.size])

    // With no mark, Esc and the key right behind it are Alt and that key, which does nothing.
    is_keypad = keypad.has(keys.first_items(3).join(""))
    expected = if is_keypad { keys[3..] } else if is_marked { keys[..] } else { keys[2..] }
    expect outcome_of("a.txt", is_marked, program => program.type_text(keys.join("")))
      == outcome_of("b.txt", is_marked, program => type_slowly(program, expected))
  })
}
