// Keeps a score in its file, without ever replacing what someone else has put there.
import file_changes
import io
import ./notation
import ./score { Score }

pub type SaveStatus = saved | waiting | changed_elsewhere | failed(io.Error)

pub type Document {
  pub readonly path: Path,
  // The score that was last read from the file or saved in it.
  score: Score,
  last_save: SaveStatus = :saved,
  // Whether the file still held that score when it was last checked.
  last_check: SaveStatus = :saved,
  // What the file may hold if nobody else has touched it. A save that failed may still have landed.
  own_texts: List<Text>,
  // Whether the file was opened with comments of the composer's, and hasn't been saved since.
  has_added_comments: Bool,
}

// A file that's missing or blank begins a new score, and isn't written until that changes.
pub fn Document.open(path: Path) -> (Document, Score) {
  // Work that's in the file is never taken for a new score.
  claim if succeeds {
    result.0.score == result.1 and every io.read_text(_, _) returned text {
      result.0.own_texts == [text] and (text.is_blank() or notation.holds(text, result.1))
    }
  }

  claim if succeeds {
    every io.read_text(_, _) failed error { error.reason is :missing }
  }

  text = io.read_text(path) catch io.Error { reason: :missing, .. } { "" }
  score = if text.is_blank() { Score {} } else { notation.read(text) }
  has_added_comments = notation.has_added_comments(text)
  (Document { path, score, own_texts: [text], has_added_comments }, score)
}

pub fn Document.needs_save(self, score: Score) -> Bool { @last_save != :saved or score != @score }

// Whether the next change will drop comments from the file.
pub fn Document.has_comments_to_lose(self, score: Score) -> Bool {
  @has_added_comments and not @needs_save(score)
}

pub fn Document.status(self, score: Score) -> SaveStatus {
  claim (result == :saved) == (@last_save == :saved and @last_check == :saved and score == @score)

  if @last_save is not :saved { return @last_save }
  if @last_check is not :saved { return @last_check }
  if score == @score { :saved } else { :waiting }
}

// Finds out whether the next run would still open the saved score. The answer shows in `status`.
pub fn Document.check_file(edit self) {
  claim (@last_check == :saved)
    == any Document.open(path) returned opened { path == old @path and opened.1 == @score }

  // What it finds there never becomes this program's to replace.
  claim @own_texts == old @own_texts and @score == old @score and @last_save == old @last_save

  (_, found) = {
    refuse_pipe(@path)
    Document.open(@path)
  } catch e {
    @last_check = match e {
      io.Error(error) if error.reason != :not_utf8 => :failed(error)
      else => :changed_elsewhere
    }

    return
  }

  @last_check = if found == @score { :saved } else { :changed_elsewhere }
}

// A failure shows in `status`. With `overwrites`, it replaces even a file that someone has changed.
pub fn Document.save(edit self, score: Score, overwrites: Bool = false) {
  // What goes to the file holds this score, and it counts as saved only if that worked.
  claim before file_changes.Snapshot.replace_if_unchanged(_, path, bytes) {
    path == old @path and notation.holds(bytes, score) and notation.is_safe_to_cut(bytes, score)
  }

  claim (@last_save == :saved) == (file_changes.Snapshot.replace_if_unchanged returned _)
  claim if @last_save == :saved { @score == score }

  // **Someone else's file** is left alone. Its own is one that it has read or tried to write.
  claim never uses files except [files.read, file_changes.Snapshot.replace_if_unchanged]
  claim before file_changes.Snapshot.replace_if_unchanged(seen, path, _) {
    (any file_changes.snapshot(from, _) returned found { from == path and identical(found, seen) })
      and if not overwrites and seen.bytes is some(bytes) {
        any own in old @own_texts { own == bytes }
      }
  }

  claim every own in @own_texts { (old @own_texts).has(own) or own == notation.write(score) }

  @replace_file(notation.write(score), overwrites) catch e {
    @last_save = if e.reason is :changed { :changed_elsewhere } else { :failed(e) }
    return
  }

  @score = score
  @last_save = :saved
  @last_check = :saved
  @has_added_comments = false
}

fn Document.replace_file(edit self, text: Str, overwrites: Bool) {
  refuse_pipe(@path)
  seen = file_changes.snapshot(@path)
  if seen.bytes is some(bytes) and not overwrites {
    own = @own_texts.first_where(each => each.bytes == bytes) else fail io.error(@path, :changed)
    @own_texts = [own]
  }

  @own_texts.push_unique(text)
  seen.replace_if_unchanged(@path, text)
  @own_texts = [text]
}

// A pipe can be read only once. Reading it again would wait for ever, with the screen frozen.
fn refuse_pipe(path: Path) {
  if io.stat(path) is some(stat) and stat.kind is :pipe { fail io.error(path, :not_file) }
}
