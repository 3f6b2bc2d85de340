import extra/tui

fn is_whole(bytes: [u8]) -> Bool {
  front_of(concat([bytes, "7q"])) == :sequence(bytes.size)
    and front_of(bytes) == :sequence(bytes.size)
    and every size in 1..bytes.size { front_of(bytes[..size]) == :unfinished }
}

test "a sequence is unfinished until its last byte, and takes nothing that's behind it" {
  keys = "[A [H OP O5P O1;5P [[A [3~ [3$ [7^ [1;5C [27;5;13~ [13;2u [27u [c Oq"
  mouse = "[<64;20;5M [<0;300;1000m [<32;-1;5M [96;20;5M [M`45 [I"
  replies = "[12;40R [?62;4c [>0;276;0c [?2026;2$y ]11;rgb:0/0/0\x07 P>|XTerm(380)\x1b\\"
  for body in "{keys} {mouse} {replies}".split(' ') { expect is_whole("\x1b{body}") }
}

test "every key and mouse report that xterm sends is a whole sequence" (
  event: tui.Event,
  has_application_keys: Bool,
) {
  var pane = tui.Pane.new(80, 24, 0)
  _ = pane.push("\x1b[?1002h\x1b[?1006h{if has_application_keys { "\x1b[?1h" } else { "" }}".bytes)
  sent = pane.encode_event(event, 0, 0)

  // A shorter one is a single byte, or Alt and a byte.
  if sent.size > 2 and (sent.starts_with("\x1b[") or sent.starts_with("\x1bO")) {
    expect event is :paste(_) or is_whole(sent)
  }
}

test "Esc and the editor's own keys are a sequence only where some terminal sends just those" {
  keys = "0123456789-.ixbpncurvmyPOhlwq[]<> \x7f".bytes
  var taken = List<Text>()
  for first in keys {
    for second in keys {
      for third in keys {
        bytes = [escape, first, second, third]
        if front_of(bytes) is :sequence(size) { taken.push_unique(bytes[1..size].utf8_lossy()) }
      }
    }
  }

  keypad = "Ol Om On Op Oq Or Ou Ov Ow Ox Oy"
  f1 = "OP [P O0P O1P O2P O3P O4P O5P O6P O7P O8P O9P"
  expect taken.sorted() == "{keypad} {f1} Ob Oc [b [c [O [0n".split(' ').map(w => "{w}").sorted()
}

test "a digit that's held down after Esc isn't waited on for long" {
  expect front_of("\x1b{each("[", "[<", "]", "P", "O")}7777777") == :typed
}
