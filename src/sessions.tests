// Types keys into a new editor, and reads what it then shows or holds. A Session needs no terminal.
import system { FakeDisk }
import extra/term_ui as ui
import extra/tui
import ./app { App }
import ./document { Document }
import ./editor
import ./editor_io { Keys }
import ./keyboard { Keyboard }
import ./samples { text_of }
import ./score { Player, Pulse, Score }
import ./view
import ./workspace { Workspace }

// Carries out the keys that the session has been sent, as if on a new file.
pub fn render(edit session: ui.Session, edit app: App) -> tui.Frame {
  with Fs, Disk, FileInfo, FileControl = FakeDisk.new(), Keys = Keyboard.new(Clock.monotonic()) {
    var workspace = Workspace { app, document: Document.open("piece.txt").0 }
    frame = session.render((edit provider) => with ui.View = edit provider {
      editor.show_and_respond(edit workspace)
    })

    app = workspace.app
    frame
  }
}

// Only draws the app.
pub fn screen_of(app: App, rows: Size = 24, has_comments_to_lose: Bool = false) -> Text {
  var session = ui.Session.new((80, rows))
  frame = session.render((edit provider) => with ui.View = edit provider {
    view.show(app, 80, :saved, has_comments_to_lose)
  })

  frame.text()
}

pub fn frame_after(keys: Str, size: (Int, Int) = (80, 24)) -> tui.Frame {
  var app = App.new(Score {}), session = ui.Session.new(size)
  session.send_keys(keys)
  render(edit session, edit app)
}

pub fn says_after(keys: Str, text: Str) -> Bool { frame_after(keys).text().contains(text) }

// The rest of each row of the systems that begins with `label`, with single spaces between its
// words.
pub fn rows_after(keys: Str, label: Str) -> List<Text> {
  frame_after(keys).text().cut_text("─".repeat(80)).0.lines().filter_map(line => {
    (try line.trim_start().strip_prefix(label)).words().list().join(" ")
  })
}

// The first and last pulse that the screen gives for the passage, as in "2 to 4".
pub fn marked_after(keys: Str) -> Text? {
  (_, rest) = frame_after(keys).text().cut_text("Marked ")
  (try rest).words().list()[..3].join(" ")
}

// What's highlighted in each row of the screen, with single spaces between its words.
pub fn highlighted_after(keys: Str) -> List<Text> {
  ui.highlighted_text(frame_after(keys)).lines().map(line => line.words().list().join(" "))
}

pub fn app_after(keys: Str) -> App {
  var app = App.new(Score {}), session = ui.Session.new((80, 24))
  session.send_keys(keys)
  _ = render(edit session, edit app)
  app
}

pub fn pulses_after(keys: Str) -> List<Pulse> { app_after(keys).score.pulses }

pub fn melody_after(keys: Str) -> Text { text_of(pulses_after(keys).map(pulse => pulse.sign())) }

// The pinned pulses, counted from 1.
pub fn pins_after(keys: Str) -> List<Int> {
  var pins = List<Int>()
  for at, pulse in pulses_after(keys) {
    if pulse.is_pinned() { pins.push(at + 1) }
  }

  pins
}

// A player's part, with its brackets written out.
pub fn part_after(keys: Str, player: Player) -> Text {
  text_of(app_after(keys).parts[Int(player)].cells.flat_map(cell => cell.signs.repeat(cell.times)))
}

// The first pulse's number in each system of a screen or a sheet.
pub fn system_starts(text: Str) -> List<Int> {
  text.lines().filter_map(line => (try line.trim().strip_prefix("╷")).cut(' ').0.to_int())
}
