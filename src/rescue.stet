// Keeps a copy of work that can't be saved in its own file.
import io

const folder: Path = "kotekan-rescue"

// How long to wait for another run that's writing under the same name. It may have been suspended.
const wait_for_name = 1s

// Saves the text as the first of 1.txt, 2.txt and so on that isn't taken, and returns its path.
pub fn save_copy(text: Str) -> Path {
  // **Nothing is replaced,** since the only way that it writes a file is under a name that's free.
  claim never uses files except [files.read, io.make_folders, io.save_new]

  // The copy is this text, and is at the path that's returned.
  claim before io.save_new(_, bytes, _) { bytes == text }
  claim if succeeds {
    any io.save_new(path, _, _) returned _ { path == result }
  }

  io.make_folders(folder)
  var number = 0
  loop {
    number += 1
    path: Path = "{folder}/{number}.txt"
    io.save_new(path, text, wait_for_name) catch io.Error { reason: :exists | :busy, .. } {
      continue
    }

    return path
  }
}
