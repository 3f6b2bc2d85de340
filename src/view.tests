// A Session runs the view with no terminal.
import ./score { Score }

const left = "\x1b[D"
const right = "\x1b[C"
const home = "\x1b[H"
const page_up = "\x1b[5~"
const backspace = "\x7f"

fn render(edit session: ui.Session, edit app: App) -> tui.Frame {
  session.render((edit provider) => with ui.View = edit provider { show(edit app) })
}

fn frame_after(keys: Str, size: (Int, Int) = (80, 24)) -> tui.Frame {
  var app = App.new(Score {}), session = ui.Session.new(size)
  session.send_keys(keys)
  render(edit session, edit app)
}

// The rest of each row that begins with `label`, with single spaces between its words.
fn rows_after(keys: Str, label: Str) -> List<Text> {
  frame_after(keys)
    .text()
    .lines()
    .filter_map(line => { (try line.strip_prefix(" {label}")).words().list().join(" ") })
}

test "digits enter keys, and 0 is the tenth" {
  expect rows_after("19.0-", "Melody") == ["1 9 . 10 - ↺"]
}

test "typing replaces the pulse at the cursor" {
  expect rows_after("123{home}{right}7", "Melody") == ["1 7 3 ↺"]
}

test "pulses can be inserted and deleted" {
  expect rows_after("123{left}i", "Melody") == ["1 2 . 3 ↺"]
  expect rows_after("123{home}x", "Melody") == ["2 3 ↺"]
  expect rows_after("123{left}{backspace}", "Melody") == ["1 3 ↺"]
  expect rows_after("1x{home}{backspace}", "Melody") == ["1 ↺"]
}

test "a long melody is wrapped, and Page Up goes to the system above" {
  keys = "{"1234".repeat(4)}56{left}{page_up}9"
  expect rows_after(keys, "Melody") == ["1 9 3 4 1 2 3 4 1 2 3 4 1 2 3 4", "5 6 ↺"]
}

test "the page follows the cursor" {
  expect ui.highlighted_text(frame_after("{"1".repeat(400)}7{left}")).trim() == "7"
}

test "a screen of any size can be drawn" (columns: u8, rows: u8) {
  _ = frame_after("12-.0".repeat(9), (Int(columns), Int(rows)))
}
