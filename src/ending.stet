// Sees that the composer's work outlasts the run, however that ends. The ending has three steps:
//
// 1. The work is saved in its file, or else in a rescue copy.
// 2. The screen is left.
// 3. Work that isn't in its file is printed.
//
// The last two wait for the terminal, which may be stuck, so they have to come after the first.
import io
import sockets
import tasks
import terminal
import ./document { Document }
import ./editor
import ./held_output { Backlog, Held, HeldOutput }
import ./notation
import ./rescue
import ./signals
import ./workspace { Workspace }

// How long the program has to finish after a signal such as SIGTERM. That includes the rest of the
// command that it's in, and on a very long cycle a command and a save each take many seconds.
const time_to_stop = 1m

// What the first step did with the work.
type Kept = saved | unsaved(Unsaved)

data Unsaved { text: Text, reason: Text, rescue_copy: RescueCopy }
type RescueCopy = made(Path) | failed(io.Error)

// `full_screen` can return nothing that holds text, so `kept` waits here for the third step.
type Run { workspace: Workspace, kept: Kept? = none }

// Runs the editor, and then the three steps. Returns the exit code.
pub fn edit_and_keep(take workspace: Workspace) -> u8 {
  var run = Run { workspace }
  with Held = Backlog.new(), Stdout = HeldOutput {} {
    signals.cancel_at_any(time_to_stop, () => run.edit_and_end())
  }
}

fn Run.edit_and_end(edit self) -> u8 {
  // Work that isn't in its file is printed.
  claim after save_or_rescue(_) returned :unsaved(work) { print_unsaved(work) called }

  exit_code = terminal.full_screen(time_to_stop, screen => {
    how_it_ended = editor.run(edit @workspace, screen)
    @keep_work()
    _ = held_output.prepare_to_leave()  // The screen is left as this closure returns.
    match how_it_ended {
      :quit => u8(0)
      :interrupted => 130  // as a shell reports Ctrl-C
    }
  }).0 catch e {
    failure = io.report(1, "kotekan: can't use the terminal: {e}")

    // Even if the editor never ran there may be work to lose, as when a score came through a pipe.
    if @kept is none { @keep_work() }
    failure
  }

  some(:unsaved(work)) = @kept else return exit_code
  sockets.ignore_signals([:int], () => print_unsaved(work))
  1
}

// Neither a signal that has come nor another Ctrl-C may cut this off.
fn Run.keep_work(edit self) {
  @kept = tasks.uncanceled(forever, () => {
    sockets.ignore_signals([:int], () => save_or_rescue(edit @workspace))
  })
}

fn save_or_rescue(edit workspace: Workspace) -> Kept {
  spec score = old workspace.app.score
  claim before Document.save(_, saved, overwrites) { saved == score and not overwrites }
  claim match result {
    :saved =>
      workspace.document.status(workspace.app.score) == :saved and Document.check_file called
    :unsaved(work) => notation.holds(work.text, score)
  }

  // **Work that isn't in its file** goes to a rescue copy, and no other work does.
  claim (result is :saved) == rescue.save_copy never called
  claim before rescue.save_copy(text) {
    notation.holds(text, score) and notation.is_safe_to_cut(text, score)
  }

  workspace.document.check_file()
  if workspace.status() is not :saved { workspace.save() }
  reason = match workspace.status() {
    :saved | :waiting => return :saved
    :changed_elsewhere => "something else has changed the file"
    :failed(error) => error.unquoted()
  }

  text = notation.write(workspace.app.score)
  rescue_copy = RescueCopy.made(rescue.save_copy(text)) catch error { :failed(error) }
  :unsaved(Unsaved { text, reason, rescue_copy })
}

fn print_unsaved(work: Unsaved) {
  claim any held_output.send(text) returned _ { text == work.text }

  is_flowing = held_output.send(work.text)
  if not is_flowing { return }

  // No signal interrupts these two, so they're only for a terminal that's taking output.
  io.print_error("kotekan: can't save the parts, so they're printed above: {work.reason}")
  io.print_error(match work.rescue_copy {
    :made(path) => "kotekan: there's a rescue copy in {path.display()}"
    :failed(error) => "kotekan: no rescue copy could be made: {error.unquoted()}"
  })
}
