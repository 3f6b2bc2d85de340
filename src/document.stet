// Keeps a score in its file, without ever replacing what someone else has put there.
import file_changes
import io
import ./notation
import ./score { Score }

pub type SaveStatus = saved | waiting | changed_elsewhere | failed(reason: Text)

pub type Document {
  path: Path,
  // The score that the file holds, unless the last save failed.
  score: Score,
  last_save: SaveStatus = :saved,
  // What the file may hold if nobody else has touched it. A save that failed may still have landed.
  own_texts: List<Text>,
}

// A file that's missing or blank begins a new score, and isn't written until that changes.
pub fn Document.open(path: Path) -> (Document, Score) {
  text = io.read_text(path) catch io.Error { reason: :missing, .. } { "" }
  score = if text.is_blank() { Score {} } else { notation.read(text) }
  (Document { path, score, own_texts: [text] }, score)
}

pub fn Document.status(self, score: Score) -> SaveStatus {
  if @last_save is :saved and score != @score { :waiting } else { @last_save }
}

// A failure shows in `status`. With `overwrites`, it replaces even a file that someone has changed.
pub fn Document.save(edit self, score: Score, overwrites: Bool = false) {
  @replace_file(notation.write(score), overwrites) catch e {
    @last_save = if e.reason is :changed { :changed_elsewhere } else { :failed(e.unquoted()) }
    return
  }

  @score = score
  @last_save = :saved
}

fn Document.replace_file(edit self, text: Str, overwrites: Bool) {
  seen = file_changes.snapshot(@path)
  if seen.bytes is some(bytes) and not overwrites {
    own = @own_texts.first_where(each => each.bytes == bytes) else fail io.error(@path, :changed)
    @own_texts = [own]
  }

  @own_texts.push_unique(text)
  seen.replace_if_unchanged(@path, text)
  @own_texts = [text]
}
