import system { FakeDisk }
import ./samples { pulses_of }

with Fs, Disk, FileInfo, FileControl = FakeDisk.new()

fn score_of(text: Str) -> Score { Score { pulses: pulses_of(text) } }

fn on_disk() -> Score { Document.open("piece.txt").1 }

test "a power cut leaves the old score or the new one" {
  var document = Document.open("piece.txt").0
  document.save(score_of("1 2"))
  Disk.power_loss_after = each(0..10)
  document.save(score_of("3 4s"))
  Disk.restart(each(0..10))
  expect on_disk() == score_of("3 4s")
    or (on_disk() == score_of("1 2") and document.status(score_of("3 4s")) is :failed(_))
}

test "a save that fails at any step doesn't spoil the next" {
  var document = Document.open("piece.txt").0
  document.save(score_of("1 2"))
  Fs.failing_changes = [each(0..10)]
  document.save(score_of("3 4"))
  Fs.failing_changes = []
  document.save(score_of("5 6"))
  expect document.status(score_of("5 6")) == :saved and on_disk() == score_of("5 6")
}

test "a file that was deleted is written again" {
  var document = Document.open("piece.txt").0
  document.save(score_of("1 2"))
  io.remove("piece.txt")
  document.save(score_of("3 4"))
  expect on_disk() == score_of("3 4")
}

test "a file that someone else has changed is left alone, unless it's to be overwritten" {
  var document = Document.open("piece.txt").0
  if each(false, true) { document.save(score_of("1 2")) }
  theirs = each("shopping list", notation.write(score_of("7 8")))
  io.save("piece.txt", theirs)
  for _ in 0..2 {
    document.save(score_of("3 4"))
    expect document.status(score_of("3 4")) == :changed_elsewhere
    expect io.read_text("piece.txt") == theirs
  }

  document.save(score_of("3 4"), overwrites: true)
  expect document.status(score_of("3 4")) == :saved and on_disk() == score_of("3 4")
}

test "an earlier version that someone has put back is theirs" {
  var document = Document.open("piece.txt").0
  document.save(score_of("1 2"))
  backup = io.read_text("piece.txt")
  document.save(score_of("3 4"))
  io.save("piece.txt", backup)
  document.save(score_of("5 6"))
  expect document.status(score_of("5 6")) == :changed_elsewhere and on_disk() == score_of("1 2")
}

test "a blank file starts a new score" {
  io.save("piece.txt", " \n")
  var (document, score) = Document.open("piece.txt")
  document.save(score_of("1 2"))
  expect score == Score {} and on_disk() == score_of("1 2")
}
