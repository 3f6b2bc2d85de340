// Keeps what the terminal has sent, until the editor is ready for it.

pub type Keyboard { waiting: Deque<u8> = Deque() }

pub fn Keyboard.new() -> Keyboard { Keyboard {} }

pub fn Keyboard.receive(edit self, bytes: [u8]) {
  for byte in bytes { @waiting.push_back(byte) }
}

// Returns a single byte, which can't be more than one key.
pub fn Keyboard.next(edit self) -> List<u8>? { [try @waiting.pop_front()] }
