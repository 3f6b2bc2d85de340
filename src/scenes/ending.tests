// The end of a run: the last save, the rescue copy and the printing.
import io
import server/scenarios {
  HostProcess, becomes_true, main_host, read_file, read_file_bytes, set_disk_fault, wait,
  write_file,
}
import /src/keystrokes { ctrl_c, down, home }
import /src/notation
import /src/samples { pulses_of }
import /src/score { Score }
import ./helpers {
  Ending, Other, Step, all_files, close_terminal, contents_of, end_run, has_left_screen,
  has_printed, open_piece, piece_has, piece_opens_as, places, play, press, score_in, screen,
  take_steps, wait_for_melody,
}

with scenarios

fn has_rescue_folder() -> Bool { main_host().run_function(() => io.exists("kotekan-rescue")) }

// Leaves eight notes on the screen, and someone else's text in the file.
fn open_replaced_piece() -> HostProcess {
  program = open_piece()
  program.type_text("1234")
  expect becomes_true(1s, () => piece_has("1 2 3 4"))
  write_file("piece.txt", "my list")
  press(program, "5678", "Not saved")
  program
}

test "the parts are saved on quitting, and the work carries on from them" {
  play(() => {
    first = open_piece()
    first.type_text("5454{home}{down}]cq")
    expect first.wait_for_exit(2s) == 0 and has_left_screen(first)
    expect piece_has("polos:\n  [. 4]x2\n") and piece_has("sangsih:\n  [5 .]x2\n")

    second = open_piece()
    expect screen(second).contains("5*") and screen(second).contains("Strokes in a row: 3")
  })
}

test "the last keys are saved after Ctrl-C, which isn't a success" {
  play(() => {
    program = open_piece()
    program.type_text("12{ctrl_c}")
    expect program.wait_for_exit(2s) == 130 and piece_has("1 2")
  })
}

test "the last keys are saved after a signal" {
  play(() => {
    program = open_piece()
    press(program, "12", "Saving")
    program.signal(each(:term, :hup))
    expect program.wait_for_exit(2s) is not none and piece_has("1 2") and has_left_screen(program)
  })
}

test "work that O has saved needs no rescue copy, nor its folder" {
  play(() => {
    program = open_replaced_piece()
    program.type_text("Oq")
    expect program.wait_for_exit(2s) == 0 and not has_rescue_folder()
    expect score_in("piece.txt") == Score { pulses: pulses_of("1 2 3 4 5 6 7 8") }
  })
}

test "work that can't be saved is printed at the end" {
  play(() => {
    program = open_piece()
    set_disk_fault(:full)
    press(program, "789", "Not saved")
    program.type_text("q")
    expect program.wait_for_exit(2s) == 1 and program.terminal_output().contains("  7 8 9")
  })
}

test "quitting doesn't overwrite someone else's change, and prints the work" {
  play(() => {
    program = open_piece()
    write_file("piece.txt", "shopping list")
    program.type_text("789q")
    expect program.wait_for_exit(2s) == 1 and read_file("piece.txt") == "shopping list"
    expect program.terminal_output().contains("  7 8 9")
    expect program.terminal_output().contains("something else has changed the file")
  })
}

test "saved work that something else has replaced is printed at the end" {
  play(() => {
    program = open_piece()
    program.type_text("789")
    expect becomes_true(1s, () => piece_has("7 8 9"))
    write_file("piece.txt", "shopping list")
    program.type_text("q")
    expect program.wait_for_exit(2s) == 1 and read_file("piece.txt") == "shopping list"
    expect program.terminal_output().contains("  7 8 9")
  })
}

test "closing the terminal leaves unsaved work in a rescue copy" {
  play(() => {
    program = open_replaced_piece()
    close_terminal(program)
    expect program.wait_for_exit(2s) == 129 and read_file("piece.txt") == "my list"
    expect score_in("kotekan-rescue/1.txt") == Score { pulses: pulses_of("1 2 3 4 5 6 7 8") }
  })
}

test "a rescue copy takes the first name that's free, and the message gives it" {
  play(() => {
    earlier = notation.write(Score { pulses: pulses_of("1 2s") })
    write_file("kotekan-rescue/1.txt", "")
    write_file("kotekan-rescue/3.txt", earlier)
    program = open_piece("missing/piece.txt")
    program.type_text("345{home}bq")
    score = Score { pulses: pulses_of("3b 4 5") }
    expect program.wait_for_exit(2s) == 1 and has_printed(program, score)
    expect program.terminal_output().contains("kotekan-rescue/2.txt")
    expect score_in("kotekan-rescue/2.txt") == score
    expect read_file("kotekan-rescue/1.txt") == "" and read_file("kotekan-rescue/3.txt") == earlier
  })
}

test "it says so if no rescue copy can be made" {
  play(() => {
    write_file("kotekan-rescue", "my list")
    program = open_piece("missing/piece.txt")
    program.type_text("345{home}bq")
    expect program.wait_for_exit(2s) == 1 and read_file("kotekan-rescue") == "my list"
    expect has_printed(program, Score { pulses: pulses_of("3b 4 5") })
    expect program.terminal_output().contains("no rescue copy could be made")
  })
}

test "runs that end together each get a rescue copy of their own" {
  play(() => {
    melodies = ["1", "2", "3"]
    programs = melodies.map(_ => open_piece("missing/piece.txt"))

    // On a slow disk, each is still writing when the others begin.
    set_disk_fault(:slow(each(1ms, 100ms, 2s)))
    for at, program in programs { program.type_text("{melodies[at]}q") }
    for at, program in programs {
      expect program.wait_for_exit(60s) == 1
      (_, some(path)) = program.terminal_output().trim().cut_last(' ') else panic("no message")
      expect score_in(path) == Score { pulses: pulses_of(melodies[at]) }
    }

    expect all_files().size == programs.size
  })
}

test "closing the terminal just after quitting doesn't stop the rescue copy" {
  play(() => {
    program = open_piece("missing/piece.txt")
    press(program, "345", "Not saved")
    set_disk_fault(:slow(50ms))
    program.type_text("q")
    wait(60ms)
    expect score_in("kotekan-rescue/1.txt") is none
    close_terminal(program)
    expect program.wait_for_exit(10s) == 129
    expect score_in("kotekan-rescue/1.txt") == Score { pulses: pulses_of("3 4 5") }
  })
}

test "a signal that comes while a run is ending doesn't cut off its save or its copy" (
  ending: Ending,
  delay_ms: u8,
) {
  set_time_limit(120s)
  play(() => {
    (path, kept_in) = each(places)
    program = open_piece(path)
    score = Score { pulses: pulses_of("3 4 5") }
    program.type_text("345")
    wait_for_melody(program, score)

    // The disk is slow, so that the signal may come at any step of the writing.
    set_disk_fault(:slow(50ms))
    end_run(program, ending, score)
    wait(Duration.from_ms(1 + Int(delay_ms)))
    program.signal(each(:term, :int, :hup, :quit))
    expect program.wait_for_exit(10s) is not none
    expect score_in(kept_in) == score
  })
}

test "after any signal, the work is kept even if that takes many seconds" {
  play(() => {
    (path, kept_in) = each(places)
    program = open_piece(path)
    score = Score { pulses: pulses_of("3 4 5") }
    program.type_text("345")
    wait_for_melody(program, score)
    set_disk_fault(:slow(each(100ms, 2s, 10s)))
    program.signal(each(:term, :int, :hup, :quit, :xcpu, :usr1, :alrm))
    expect program.wait_for_exit(60s) is not none and score_in(kept_in) == score
  })
}

test "however a run ends, the work is in its file or in one new copy, and nothing else changes" (
  steps: List<Step>,
  ending: Ending,
  earlier_copies: [Other?; 3],
) {
  set_time_limit(120s)
  play(() => {
    for at, earlier in earlier_copies {
      if earlier is some(other) {
        write_file("kotekan-rescue/{at + 1}.txt", contents_of(other))
      }
    }

    var expected = all_files()
    program = open_piece()
    score = take_steps(program, steps)
    end_run(program, ending, score)
    expect program.wait_for_exit(2s) is not none

    if read_file_bytes("piece.txt") is some(bytes) { expected["piece.txt"] = bytes }
    if piece_opens_as(score) {
      expect has_rescue_folder() == earlier_copies.any(earlier => earlier is not none)
    } else {
      free = earlier_copies.find_where(earlier => earlier is none) else earlier_copies.size
      expected["kotekan-rescue/{free + 1}.txt"] = notation.write(score).into_bytes()
    }

    expect all_files() == expected
  })
}
