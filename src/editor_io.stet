// Stands between the terminal and term_ui's event loop.
//
// That loop carries out all the keys of one read before it draws, runs a timer or notices a signal.
// So it's given one at a time, and only once that's whole.
import colors
import screen_io { ScreenIo }
import tasks
import terminal { ScreenIoProvider }
import ./held_output
import ./keyboard { Keyboard }

pub shared port Keys = Keyboard { set_uses_escape, next, time_to_read, receive, note_silence }

pub data EditorIo { inner: ScreenIoProvider }

pub EditorIo is ScreenIo {
  fn read(self, max_bytes: Size) -> ScreenIo.read {
    loop {
      if Keys.time_to_read(Clock.monotonic()) is some(limit) {
        match tasks.limit_waits(limit, () => with ScreenIo = @inner { ScreenIo.read(max_bytes) }) {
          :bytes(bytes) => Keys.receive(bytes, Clock.monotonic())
          :closed | :malformed => return :closed
          :timed_out if not tasks.is_canceled() => Keys.note_silence(Clock.monotonic())
          :timed_out | :canceled => {}
        }
      }

      // A signal comes before the keys that are waiting, but a timer takes turns with them.
      stop = tasks.cancel_reason()
      if stop is some(reason) and reason is not :timed_out { return :canceled }
      if Keys.next() is some(key) { return :bytes(key) }
      if stop is not none { return :timed_out }
    }
  }

  fn suspend(self) -> ScreenIo.suspend {
    if not held_output.prepare_to_leave() or tasks.is_canceled() { return :canceled }
    with ScreenIo = @inner { ScreenIo.suspend() }
  }

  // The rest are passed on.
  fn size(self) -> (Int, Int) {
    with ScreenIo = @inner { ScreenIo.size() }
  }

  fn palette(self) -> colors.ColorSupport {
    with ScreenIo = @inner { ScreenIo.palette() }
  }

  fn is_full_screen(self) -> Bool {
    with ScreenIo = @inner { ScreenIo.is_full_screen() }
  }

  fn hold(self) {
    with ScreenIo = @inner { ScreenIo.hold() }
  }

  fn release(self) {
    with ScreenIo = @inner { ScreenIo.release() }
  }

  fn draw(self, text: Str) -> ScreenIo.draw {
    with ScreenIo = @inner { ScreenIo.draw(text) }
  }

  fn write(self, text: Str) {
    with ScreenIo = @inner { ScreenIo.write(text) }
  }

  fn wait_for_resize(self) -> ScreenIo.wait_for_resize {
    with ScreenIo = @inner { ScreenIo.wait_for_resize() }
  }
}
