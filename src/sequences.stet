// Tells a terminal's escape sequences from an Esc that has the composer's own keys behind it.
//
// The standard's grammar is no use for that, since nearly any keys fit it, as Esc [ < 6 7 q does.
// So this knows only the forms that terminals really send.

pub const escape: u8 = 0x1b

// What follows the Esc is `body`, and then one of `finals`, if there are any. In a body,
//   # is a number,
//   * is any run of numbers and the marks between them,
//   % is any run of text, and
//   & is any one byte.
data Form { body: Text, finals: Text }

const forms: List<Form> = [
  // Keys, with and without Shift, Ctrl or Alt
  Form { body: "[", finals: "ABCDEFGHLPQRSZabcd" },
  Form { body: "[[", finals: "ABCDE" },
  Form { body: "[#", finals: "ABCDFH~^$@z" },
  Form { body: "[#;*", finals: "ABCDEFHPQRSZ~u" },
  Form { body: "[27", finals: "u" },
  Form { body: "O", finals: "ABCDEFHIMPQRSXabcdjklmnopqrstuvwxy" },
  Form { body: "O#", finals: "ABCDFHMPQRS" },
  Form { body: "O#;#", finals: "ABCDFHPQRS" },
  // The mouse, and the window's focus
  Form { body: "[<#;*", finals: "Mm" },
  Form { body: "[#;*", finals: "M" },
  Form { body: "[M&&&", finals: "" },
  Form { body: "[", finals: "IO" },
  // Replies to what an earlier program may have asked
  Form { body: "[0", finals: "n" },
  Form { body: "[#;*", finals: "t" },
  Form { body: "[>#;*", finals: "c" },
  Form { body: "[?*", finals: "cnuR" },
  Form { body: "[?*$", finals: "y" },
  Form { body: "]#;%", finals: "\x07" },
  Form { body: "]#;%\x1b", finals: "\\" },
  Form { body: "P>|%\x1b", finals: "\\" },
  Form { body: "P!|%\x1b", finals: "\\" },
  Form { body: "P#$r%\x1b", finals: "\\" },
  Form { body: "P#+r%\x1b", finals: "\\" },
  Form { body: "_G%\x1b", finals: "\\" },
]

// No terminal sends a longer number, so a digit that's held down soon counts as typing.
const max_digits = 6

const digits = ascii_set("0123456789")
const numbers = ascii_set("0123456789;:-")

// What some bytes begin with: a sequence of this size, what may yet become one, or neither.
pub type Front = sequence(Size) | unfinished | typed

pub fn front_of(bytes: [u8]) -> Front {
  if bytes.first() != escape { return :typed }

  var front: Front = :typed
  for form in forms {
    match form.front_of(bytes) {
      :sequence(size) => return :sequence(size)
      :unfinished => front = :unfinished
      :typed => {}
    }
  }

  front
}

fn Form.front_of(self, bytes: [u8]) -> Front {
  var at: Size = 1
  for symbol in @body.bytes {
    if at >= bytes.size { return :unfinished }
    size = size_of(symbol, bytes[at..]) else return :typed
    at += size
  }

  if @finals.is_empty() { return :sequence(at) }
  last = bytes.get(at) else return :unfinished
  if @finals.bytes.has(last) { :sequence(at + 1) } else { :typed }
}

// How many of the bytes a symbol of a body stands for, or none if they don't fit it.
fn size_of(symbol: u8, bytes: [u8]) -> Size? {
  match symbol {
    '#' => {
      size = bytes.skip(0, digits)
      if 1 <= size <= max_digits { size } else { none }
    }
    '*' => bytes.skip(0, numbers)
    '%' => bytes.find_where(byte => byte < ' ') else bytes.size
    '&' => 1
    else => if bytes.first() == symbol { 1 } else { none }
  }
}
