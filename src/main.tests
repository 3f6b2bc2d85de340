// Starting a run, and opening its file. The scenes in src/scenes/ test the rest of a run.
import server/scenarios {
  read_file, read_file_bytes, remove_file, run_command, start_command, wait, write_file,
}
import ./keystrokes { end, home, left, right, up }
import ./samples { pulses_of }
import ./scenes/helpers { open_piece, play, press, score_in, screen }
import ./score { Score }

with scenarios

const by_hand = "strokes: 2 leap: 3 melody: 1 . polos: 1 . sangsih: . . pinned: # mine"

// Returns none if the file is refused.
fn screen_on_opening() -> Text? {
  program = start_command("piece.txt", has_terminal: true)
  if program.wait_for_exit(100ms) is some(exit_code) {
    expect exit_code == 1
    return none
  }

  shown = screen(program)
  program.type_text("q")
  expect program.wait_for_exit(2s) == 0
  shown
}

test "it says so if there's no terminal" {
  play(() => {
    result = run_command("piece.txt")
    expect result.exit_code == 1 and result.stderr.contains("can't use the terminal")
    expect read_file("piece.txt") is none
  })
}

test "looking at a file doesn't rewrite it" {
  play(() => {
    write_file("piece.txt", by_hand)
    program = open_piece()
    program.type_text("{right}q")
    expect program.wait_for_exit(2s) == 0 and read_file("piece.txt") == by_hand
  })
}

test "nor does it once something else has taken the file away and put it back" {
  play(() => {
    write_file("piece.txt", by_hand)
    program = open_piece()
    remove_file("piece.txt")
    wait(2s)
    expect screen(program).contains("Not saved") and read_file("piece.txt") is none
    write_file("piece.txt", by_hand)
    press(program, "", "Saved")
    program.type_text("q")
    expect program.wait_for_exit(2s) == 0 and read_file("piece.txt") == by_hand
  })
}

test "a file that isn't a score is left alone" {
  play(() => {
    write_file("piece.txt", "shopping list")
    result = run_command("piece.txt")
    expect result.exit_code == 1 and result.stderr.contains("isn't a valid score")
    expect read_file("piece.txt") == "shopping list"
  })
}

test "so is one that can't be read" {
  play(() => {
    picture: List<u8> = [0xff, 0xd8, 0xff]
    write_file("piece.txt", picture)
    result = run_command("piece.txt")
    expect result.exit_code == 1 and result.stderr.contains("can't read the score")
    expect read_file_bytes("piece.txt") == picture
  })
}

test "a saved file that's cut short is refused and left alone, or opens the same" {
  set_time_limit(120s)
  play(() => {
    first = open_piece()
    first.type_text("3453453434534534{home}{up}{right}b{end}{left}{up}q")
    score = Score { pulses: pulses_of("3p 4b 5 3 4 5 3 4 3 4 5 3 4 5 3 4p") }
    expect first.wait_for_exit(2s) == 0 and score_in("piece.txt") == score

    whole = read_file("piece.txt") else ""
    whole_screen = screen_on_opening()
    for size in 1..whole.size {
      write_file("piece.txt", whole[..size])
      if screen_on_opening() is some(shown) {
        expect score_in("piece.txt") == score and shown == whole_screen
      }

      expect read_file("piece.txt") == whole[..size]
    }
  })
}
