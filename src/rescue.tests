import file_details
import system { FakeDisk }
import ./notation
import ./samples { pulses_of }
import ./score { Score }

with Fs, Disk, FileInfo, FileControl = FakeDisk.new()

fn sample() -> Text { notation.write(Score { pulses: pulses_of("3b 4 5s -") }) }

test "any score opens from its copy as it was" (score: Score) {
  expect notation.read(io.read_text(save_copy(notation.write(score)))) == score
}

test "a name is taken by a folder too, and by a link that leads nowhere" {
  io.make_folders("kotekan-rescue/1.txt")
  file_details.make_symlink("elsewhere.txt", "kotekan-rescue/2.txt")
  expect save_copy(sample()).display() == "kotekan-rescue/3.txt"
  expect io.list_names(folder) == ["1.txt", "2.txt", "3.txt"]
}

test "after a power cut, a copy is whole or isn't there, and one that was reported is there" {
  Disk.power_loss_after = each(0..12)
  reported = some(save_copy(sample())) catch _ { none }
  Disk.restart(each(0..10))
  if reported is not none or io.exists("kotekan-rescue/1.txt") {
    expect io.read_text("kotekan-rescue/1.txt") == sample()
  }
}
