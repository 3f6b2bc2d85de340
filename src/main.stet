// kotekan FILE
//
// Divides a melody between two players, on a full screen. The parts are saved in FILE as they
// change, and if FILE is already there, the work carries on from it.
import cli
import io
import sockets
import tasks
import terminal
import ./app { App }
import ./document { Document }
import ./editor
import ./held_output { Backlog, Held, HeldOutput }
import ./keymap
import ./notation
import ./practice_sheet
import ./rescue
import ./signals
import ./workspace { Workspace }

// Divides a melody between two players, and keeps their parts in FILE.
data Options { file: cli.File }

Options is cli.Cli { file as "FILE" }

// Nothing writes a file but a save, a rescue or the sheet, and only these functions do those.
claim never uses files except [files.read, Document.save, rescue.save_copy, practice_sheet.write]
claim never uses Document.save except [Workspace.save, Workspace.overwrite_file]
claim never uses Workspace.save except [editor.autosave, keymap.handle, save_or_rescue]
claim never uses Workspace.overwrite_file except [keymap.handle]
claim never uses rescue.save_copy except [save_or_rescue]
claim never uses practice_sheet.write except [Workspace.write_sheet]

// How long the program has to finish after a signal such as SIGTERM. That includes the rest of the
// command that it's in, and on a very long cycle a command and a save each take many seconds.
const time_to_stop = 1m

// Work that couldn't be saved: its text, why not, and what became of its rescue copy.
data Unsaved { text: Text, reason: Text, outcome: Text }

type Kept = saved | unsaved(Unsaved)

fn save_or_rescue(edit workspace: Workspace) -> Kept {
  claim before Document.save(_, score, overwrites) {
    score == old workspace.app.score and not overwrites
  }

  claim match result {
    :saved => workspace.status() == :saved and Document.check_file called
    :unsaved(work) => notation.holds(work.text, old workspace.app.score)
  }

  // **Work that isn't in its file** goes to a rescue copy, and no other work does.
  claim (result is :saved) == rescue.save_copy never called
  claim before rescue.save_copy(text) {
    notation.holds(text, old workspace.app.score)
      and notation.is_safe_to_cut(text, old workspace.app.score)
  }

  workspace.document.check_file()
  if workspace.status() is not :saved { workspace.save() }
  reason = match workspace.status() {
    :saved | :waiting => return :saved
    :changed_elsewhere => "something else has changed the file"
    :failed(error) => error.unquoted()
  }

  text = notation.write(workspace.app.score)
  outcome = "there's a rescue copy in {rescue.save_copy(text).display()}" catch error {
    "no rescue copy could be made: {error.unquoted()}"
  }

  :unsaved(Unsaved { text, reason, outcome })
}

fn print_unsaved(work: Unsaved) {
  claim any held_output.send(text) returned _ { text == work.text }

  // These two would block on a terminal that's stuck.
  if not held_output.send(work.text) { return }
  io.print_error("kotekan: can't save the parts, so they're printed above: {work.reason}")
  io.print_error("kotekan: {work.outcome}")
}

// Neither a signal that has come nor another Ctrl-C may cut this off.
fn keep_work(edit workspace: Workspace) -> Kept {
  tasks.uncanceled(
    forever,
    () => sockets.ignore_signals([:int], () => save_or_rescue(edit workspace)),
  )
}

// Takes over the terminal, runs the view until it ends, and then puts the terminal back.
fn run_on_screen(edit workspace: Workspace) -> u8 {
  // Work that isn't in its file is printed.
  claim after save_or_rescue(_) returned :unsaved(work) { print_unsaved(work) called }

  var kept: Kept? = none
  exit_code: u8 = terminal.full_screen(time_to_stop, screen => {
    ending = editor.run(edit workspace, screen)

    // This comes before anything that waits for the terminal, which may be stuck.
    kept = keep_work(edit workspace)
    _ = held_output.prepare_to_leave()
    match ending {
      :quit => u8(0)
      :interrupted => 130  // as a shell reports Ctrl-C
    }
  }).0 catch e {
    io.report(1, "kotekan: can't use the terminal: {e}")
  }

  outcome = kept else keep_work(edit workspace)
  :unsaved(work) = outcome else return exit_code
  sockets.ignore_signals([:int], () => print_unsaved(work))
  1
}

fn main() -> u8 {
  // However the editor ends, its work is then looked after.
  claim after App.new(_) returned _ { save_or_rescue called }

  options = cli.read<Options>("kotekan") catch e { return cli.report(e) }
  (document, score) = Document.open(options.file.path()) catch e {
    return match e {
      io.Error(reason) => io.report(1, "kotekan: can't read the score: {reason}")
      notation.Problem(problem) => io.report(1, "kotekan: that file isn't a valid score: {problem}")
    }
  }

  var workspace = Workspace { app: App.new(score), document }
  with Held = Backlog.new(), Stdout = HeldOutput {} {
    signals.cancel_at_any(time_to_stop, () => run_on_screen(edit workspace))
  }
}
