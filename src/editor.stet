// Runs the editor on a terminal, by putting its screen, its keys and its timers together.
import screen_io { ScreenIo }
import terminal
import extra/term_ui as ui
import ./editor_io { EditorIo, Keys }
import ./keyboard { Keyboard }
import ./keymap
import ./view
import ./workspace { Workspace }

const save_interval = 500ms

// Slow enough to follow both players' hands.
pub const rehearsal_pulse = 400ms

// Returns when the composer quits, or Ctrl-C, a signal or the end of the input interrupts it.
pub fn run(edit workspace: Workspace, screen: terminal.Screen) -> ui.Ending {
  // The mouse is ignored. But unless it's asked for, a terminal sends the wheel as ↑ and ↓.
  options = ui.Options { uses_mouse: true }
  with Keys = Keyboard.new(Clock.monotonic()), ScreenIo = EditorIo { inner: screen.io() } {
    ui.run(edit workspace, options, (edit draft, edit provider) => with ui.View = edit provider {
      show_and_respond(edit draft)
    })
  }
}

// This runs again after every key or timer, so the workspace changes only inside a handler.
pub fn show_and_respond(edit workspace: Workspace) {
  ui.with_size((columns, _) => {
    view.show(workspace.app, columns, workspace.status(), workspace.has_comments_to_lose())
    keymap.listen(edit workspace, columns)
  })

  if workspace.app.is_rehearsing and ui.every("rehearsal", rehearsal_pulse) {
    workspace.app.rehearse_next_pulse()
  }

  autosave(edit workspace)
}

// A save that fails is tried again, so the composer can free some room and carry on.
fn autosave(edit workspace: Workspace) {
  if workspace.needs_save() {
    if ui.every("save", save_interval) { workspace.save() }
  } else if ui.every("check", save_interval) {
    workspace.document.check_file()
  }
}
