// kotekan FILE
//
// Divides a melody between two players, on a full screen. The parts are saved in FILE as they
// change, and if FILE is already there, the work carries on from it.
import cli
import io
import ./app { App }
import ./document { Document }
import ./editor
import ./ending
import ./keymap
import ./notation
import ./practice_sheet
import ./rescue
import ./workspace { Workspace }

// Divides a melody between two players, and keeps their parts in FILE.
data Options { file: cli.File }

Options is cli.Cli { file as "FILE" }

// Nothing writes a file but a save, a rescue or the sheet, and only these functions do those.
claim never uses files except [files.read, Document.save, rescue.save_copy, practice_sheet.write]
claim never uses Document.save except [Workspace.save, Workspace.overwrite_file]
claim never uses Workspace.save except [editor.autosave, keymap.handle, ending.save_or_rescue]
claim never uses Workspace.overwrite_file except [keymap.handle]
claim never uses rescue.save_copy except [ending.save_or_rescue]
claim never uses practice_sheet.write except [Workspace.write_sheet]

fn main() -> u8 {
  // However the editor ends, its work is then looked after.
  claim after App.new(_) returned _ { ending.save_or_rescue called }

  options = cli.read<Options>("kotekan") catch e { return cli.report(e) }
  (document, score) = Document.open(options.file.path()) catch e {
    return match e {
      io.Error(reason) => io.report(1, "kotekan: can't read the score: {reason}")
      notation.Problem(problem) => io.report(1, "kotekan: that file isn't a valid score: {problem}")
    }
  }

  ending.edit_and_keep(Workspace { app: App.new(score), document })
}
