// Keeps a terminal that has stopped taking output from stopping the program too.
//
// The libraries enter and leave the screen with writes that block, and no signal interrupts those.
// Under `HeldOutput`, their bytes are held, and go out with the next write that can be canceled.
import tasks

// How long the terminal has to take what's held, once a signal has come.
const time_to_catch_up = 2s

pub type Backlog {
  bytes: List<u8> = [],
  // Whether the next flush really goes to the terminal. See `prepare_to_leave`.
  is_flush_allowed: Bool = false,
}

pub fn Backlog.new() -> Backlog { Backlog {} }
fn Backlog.add(edit self, bytes: [u8]) { @bytes.extend(bytes) }
fn Backlog.put_back(edit self, bytes: [u8]) { @bytes = concat([bytes, @bytes]) }
fn Backlog.take_all(edit self) -> List<u8> { replace(edit @bytes, []) }
fn Backlog.may_flush(self) -> Bool { @is_flush_allowed }
fn Backlog.set_may_flush(edit self, may_flush: Bool) { @is_flush_allowed = may_flush }

pub shared port Held = Backlog { add, put_back, take_all, may_flush, set_may_flush }

pub data HeldOutput {}

pub HeldOutput is Stdout {
  fn write(self, data: [u8]) { Held.add(data) }

  fn flush(self) -> Stdout.flush {
    if not Held.may_flush() { return :done }
    Held.set_may_flush(false)
    Stdout.write(Held.take_all())
    Stdout.flush()
  }

  // What a cancel leaves unsent stays held, so no sequence is ever cut in two.
  fn write_unbuffered(self, data: [u8], _more_ms: Int) -> Stdout.write_unbuffered {
    bytes = concat([Held.take_all(), data])
    sent = match Stdout.write_unbuffered(bytes, 0) {
      :done => return :done
      :failed(error) => return :failed(error)
      :torn(size) => size
      :timed_out | :canceled | :malformed => 0
    }

    Held.put_back(bytes[sent..])
    :canceled
  }
}

// Sends all that's held, and then the text. Returns false if the terminal was still stuck after a
// signal. Without one, it waits as long as that takes.
pub fn send(text: Str) -> Bool {
  Held.add(text)
  is_sent() or tasks.uncanceled(time_to_catch_up, is_sent)
}

// A terminal that has gone counts, since it can't hold anything up.
fn is_sent() -> Bool { Stdout.write_unbuffered([], 0) is :done | :failed(_) }

// Call this just before the screen is left, which has to reach the terminal at once. It lets that
// one flush through, provided that the terminal is taking output. Returns whether it is.
pub fn prepare_to_leave() -> Bool {
  is_flowing = send("")
  Held.set_may_flush(is_flowing)
  is_flowing
}
