// The warning that the next change will drop the comments that were added to the file.
import server/scenarios { becomes_true, read_file, wait, write_file }
import /src/keystrokes { right }
import ./helpers { open_piece, piece_has, play, press, screen }

with scenarios

const comment_warning = "The next change will drop the comments that you added to this file."

const commented_piece = """
  # Telu, for Friday
  strokes: 2
  leap: 3
  melody: 3 4 5 3
  pinned:
  polos: 3 . 5 .
  sangsih: . 4 . 3

  """

test "the screen warns of an added comment for as long as nothing changes" {
  play(() => {
    bare = commented_piece.trim_prefix("# Telu, for Friday\n")
    text = each(commented_piece, bare.replace("5 3\n", "5 3 # slowly\n"))
    write_file("piece.txt", text)
    program = open_piece()
    for (keys, shown) in [
      ("", "Saved"),
      (right, "Pulse 2"),
      ("vy", "Copied"),
      ("uw", "sheet was"),
    ] {
      press(program, keys, shown)
      wait(1s)
      expect screen(program).contains(comment_warning)
    }

    program.type_text("q")
    expect program.wait_for_exit(2s) == 0 and read_file("piece.txt") == text
  })
}

test "keys that could have changed the score, but didn't, leave the warning and the file" {
  play(() => {
    text = "# Telu\nstrokes: 1\nleap: 3\nmelody: 3 4\npinned:\npolos: 3 .\nsangsih: . 4\n"
    write_file("piece.txt", text)
    program = open_piece()
    for key in ["[", "O", "c", "P"] {
      program.type_text(key)
      wait(1s)
      expect screen(program).contains(comment_warning)
    }

    program.type_text("q")
    expect program.wait_for_exit(2s) == 0 and read_file("piece.txt") == text
  })
}

test "the next change drops the comment and the warning, for good" {
  play(() => {
    write_file("piece.txt", commented_piece)
    program = open_piece()
    press(program, "]", "Strokes in a row: 3")
    expect not screen(program).contains("comment")
    expect becomes_true(1s, () => piece_has("strokes: 3") and not piece_has("Telu"))
    expect not screen(open_piece()).contains("comment")

    press(program, "u", "Strokes in a row: 2")
    wait(1s)
    expect not screen(program).contains("comment")
  })
}

test "a change that's undone before it's saved leaves the comment, and the warning" {
  play(() => {
    write_file("piece.txt", commented_piece)
    program = open_piece()
    program.type_text("]u")
    wait(1s)
    expect screen(program).contains(comment_warning) and read_file("piece.txt") == commented_piece
  })
}

test "the program's own comment about broken limits brings no warning" {
  play(() => {
    open_piece().type_text("3453q")
    expect becomes_true(1s, () => piece_has("# These limits are broken on 4 pulses."))
    expect not screen(open_piece()).contains("comment")
  })
}
