// Sends each part after its pause, and returns the keys with ^ for Esc's byte.
fn keys_of(parts: [(Duration, [u8])], uses_escape: Bool = true) -> List<Text> {
  var now = Clock.monotonic(), keyboard = Keyboard.new(now), keys = List<Text>()
  for (pause, bytes) in parts {
    now += pause
    keyboard.note_silence(now)
    keyboard.receive(bytes, now)
  }

  keyboard.note_silence(now + 1s)
  keyboard.set_uses_escape(uses_escape)
  while keyboard.next() is some(key) { keys.push(key.utf8_lossy().replace("\x1b", "^")) }
  keys
}

test "a pause of 300 ms ends a sequence, or of a second once it has a semicolon" {
  expect keys_of([(0s, "\x1b"), (299ms, "[C")]) == ["^[C"]
  expect keys_of([(0s, "\x1b"), (300ms, "[C")]) == ["^[27u", "[", "C"]
  expect keys_of([(0s, "\x1b[<64;"), (999ms, "20;5M7")]) == ["7"]
  expect keys_of([(0s, "\x1b[1;"), (1s, "7")]) == ["^[27u[", "1", ";", "7"]
}

test "with no use for Esc, it takes one key with it, and no more" {
  behind = each("x", "[", "P", "\x1b", "\x1b[A", "\x1b[<64;20;5M", "\x1b[200~x\x1b[201~", "é")
  expect keys_of([(0s, "\x1b{behind}7q")], uses_escape: false) == ["7", "q"]
}

test "a paste is ignored, however long it pauses, and wherever it's split" {
  text = "12\x1b[Cq\x03\x1b[201~7"
  size = each(0..text.size)
  expect keys_of([(0s, "5\x1b[200~{text[..size]}"), (10s, text[size..])]) == ["5", "7"]
}

// The bytes that sequences are made of come up far more often than they would by chance.
fn likely_bytes(choices: [u8]) -> List<u8> {
  likely = "\x1b\x1b\x1b[[[O]P<;;017~$MCuq\x07\\".bytes
  choices.map(choice => if choice < 224 { likely[choice % likely.size] } else { choice })
}

test "the keys don't depend on how the bytes are split into reads" (choices: List<u8>) {
  bytes = likely_bytes(choices)
  expect keys_of(bytes.chunks(1).map(byte => (250ms, byte))) == keys_of([(0s, bytes)])
}

test "whatever came before, what's typed next is carried out" (choices: List<u8>) {
  bytes = likely_bytes(choices)
  if bytes.contains(paste_start) { return }

  // The spaces stand for the three bytes of an old mouse report, or the end of another sequence.
  keys = keys_of([(0s, bytes), (0s, "   789wq")])
  expect keys.last_items(5) == ["7", "8", "9", "w", "q"]
}
