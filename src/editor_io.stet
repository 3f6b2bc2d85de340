// Stands between the terminal and term_ui's event loop.
//
// That loop carries out all the keys of one read before it draws, runs a timer or notices a signal.
// So it's never given more than one.
import colors
import screen_io { ScreenIo }
import tasks
import terminal { ScreenIoProvider }
import ./held_output
import ./keyboard { Keyboard }

pub shared port Keys = Keyboard { receive, next }

pub data EditorIo { inner: ScreenIoProvider }

pub EditorIo is ScreenIo {
  fn read(self, max_bytes: Size) -> ScreenIo.read {
    if tasks.cancel_reason() is some(reason) and reason is not :timed_out { return :canceled }

    loop {
      if Keys.next() is some(key) { return :bytes(key) }
      match with ScreenIo = @inner { ScreenIo.read(max_bytes) } {
        :bytes(bytes) => Keys.receive(bytes)
        other => return other
      }
    }
  }

  fn suspend(self) -> ScreenIo.suspend {
    if not held_output.prepare_to_leave() or tasks.is_canceled() { return :canceled }
    with ScreenIo = @inner { ScreenIo.suspend() }
  }

  // The rest are passed on.
  fn size(self) -> (Int, Int) {
    with ScreenIo = @inner { ScreenIo.size() }
  }

  fn palette(self) -> colors.ColorSupport {
    with ScreenIo = @inner { ScreenIo.palette() }
  }

  fn is_full_screen(self) -> Bool {
    with ScreenIo = @inner { ScreenIo.is_full_screen() }
  }

  fn hold(self) {
    with ScreenIo = @inner { ScreenIo.hold() }
  }

  fn release(self) {
    with ScreenIo = @inner { ScreenIo.release() }
  }

  fn draw(self, text: Str) -> ScreenIo.draw {
    with ScreenIo = @inner { ScreenIo.draw(text) }
  }

  fn write(self, text: Str) {
    with ScreenIo = @inner { ScreenIo.write(text) }
  }

  fn wait_for_resize(self) -> ScreenIo.wait_for_resize {
    with ScreenIo = @inner { ScreenIo.wait_for_resize() }
  }
}
