// What each key does.
//
// Three keys are term_ui's own, since they act on the terminal and not on the editor: Ctrl-C ends
// the run, Ctrl-Z suspends it and Ctrl-L draws the screen again.
import extra/term_ui as ui
import extra/tui
import ./app { App, Command }
import ./editor_io { Keys }
import ./systems
import ./workspace { Workspace }

// **The rule for Esc and Alt.** A terminal sends Alt and a key just as it sends Esc and then that
// key, so the two mean the same. While a passage is marked, Esc drops the mark and the key works as
// usual. Otherwise both are ignored.
fn uses_escape(app: App) -> Bool { app.passage() is not none }

// Carries out the key that has been pressed, if any, on a screen of this width.
pub fn listen(edit workspace: Workspace, columns: Size) {
  ui.on_event(event => handle(edit workspace, event, columns))

  // Only the keyboard can see that a key came right behind Esc, so it has to know whether to hand
  // the two on or to drop them.
  Keys.set_uses_escape(uses_escape(workspace.app))
}

// Returns false to pass the event on to term_ui.
fn handle(edit workspace: Workspace, event: tui.Event, columns: Size) -> Bool {
  // Someone else's work is overwritten only if O was pressed.
  claim before Workspace.overwrite_file(_) { event == :key(:char('O'), :plain) }

  match event {
    // No timer runs while the program is suspended, so save before term_ui gets the key.
    :key(:char('z'), :ctrl) => {
      if workspace.needs_save() { workspace.save() }
      false
    }
    // O is here and not in `press`, so that the sequence for Alt and O never overwrites a file.
    :key(:char('O'), :plain) if workspace.status() is :changed_elsewhere => {
      workspace.overwrite_file()
      true
    }
    :key(key, :plain) => press(edit workspace, key, columns)
    // Some terminals send Alt and a key as one sequence, with no Esc of its own before it.
    :key(key, :alt) if uses_escape(workspace.app) => {
      workspace.app.return_to_editing()
      press(edit workspace, key, columns)
    }
    else => false
  }
}

// Returns false if the key means nothing.
fn press(edit workspace: Workspace, key: tui.Key, columns: Size) -> Bool {
  match key {
    :char('q') => ui.quit()
    :char('w') => workspace.write_sheet()
    :escape if uses_escape(workspace.app) => workspace.app.return_to_editing()
    else => {
      command = command_for(key, systems.pulses_per_system(columns)) else return false
      workspace.app.apply(command)
    }
  }

  true
}

fn command_for(key: tui.Key, system_width: Size) -> Command? {
  match key {
    :left => :step(-1)
    :right => :step(1)
    :page_up => :step(-system_width)
    :page_down => :step(system_width)
    :home => :go_to_start
    :end => :go_to_end
    :char('0') => :enter(:stroke(10))
    :char('-') => :enter(:hold)
    :char('.') => :enter(:rest)
    :char('i') | :insert => :insert_rest
    :char('x') | :delete => :delete
    :up => :place(:polos)
    :down => :place(:sangsih)
    :char('b') => :place(:both)
    :char('p') => :toggle_pin
    :char('[') => :change_stroke_limit(-1)
    :char(']') => :change_stroke_limit(1)
    :char('<') => :change_leap_limit(-1)
    :char('>') => :change_leap_limit(1)
    :char('n') => :go_to_next_flag
    :char('c') => :complete
    :char('u') => :undo
    :char('r') => :redo
    :char(' ') => :toggle_rehearsal
    :char('v') => :toggle_mark
    :char('m') => :match_returns
    :char('y') => :copy_passage
    :char('P') => :paste
    :char('h') => :transpose(:higher)
    :char('l') => :transpose(:lower)
    :backspace => :delete_previous
    :char(other) => :enter(:stroke(try other.to_digit(10)))
    else => none
  }
}
