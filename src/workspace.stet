// The score that's being edited together with its file, and the ways in which it's written out.
import ./app { App }
import ./document { Document, SaveStatus }
import ./practice_sheet

pub data Workspace { app: App, document: Document }

pub fn Workspace.status(self) -> SaveStatus { @document.status(@app.score) }
pub fn Workspace.needs_save(self) -> Bool { @document.needs_save(@app.score) }
pub fn Workspace.has_comments_to_lose(self) -> Bool { @document.has_comments_to_lose(@app.score) }

// A failure shows in `status`.
pub fn Workspace.save(edit self) {
  // It saves the score on the screen, and never over someone else's work.
  claim before Document.save(_, score, overwrites) { score == old @app.score and not overwrites }

  @document.save(@app.score)
}

// Saves the score even if something else has changed the file.
pub fn Workspace.overwrite_file(edit self) {
  claim before Document.save(_, score, _) { score == old @app.score }

  @document.save(@app.score, overwrites: true)
  @app.return_to_editing()
}

pub fn Workspace.write_sheet(edit self) {
  // **The sheet** is of what's on the screen, and writing it changes nothing in the score.
  claim before practice_sheet.write(shown, score_path) {
    identical(shown, old @app) and score_path == old @document.path
  }

  claim @app.score == old @app.score and @app.cursor == old @app.cursor
  claim any practice_sheet.write(_, _) returned outcome { @app.notice == :sheet(outcome) }

  @app.report_sheet(practice_sheet.write(@app, @document.path))
}
