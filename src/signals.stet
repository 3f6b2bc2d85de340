// Gives the program time to look after its work before a signal ends it.
import sockets
import tasks
import unix { SignalKind }

const requests_to_stop: List<SignalKind> = [:term, :int, :hup, :quit, :xcpu]

// These end no program. They're about the window, a child or job control.
const harmless: List<SignalKind> = [:winch, :chld, :cont, :tstp]

// Runs `work`, and cancels it at any signal that can be caught and would have ended the program.
// The program then exits by that signal once main has returned. After a request to stop, it does
// so anyway when `grace` has run out.
pub fn cancel_at_any(grace: Duration, work: fn() -> u8) -> u8 {
  others = SignalKind.all.filter(signal => {
    signal.can_be_received and not requests_to_stop.has(signal) and not harmless.has(signal)
  })

  (exit_code, received) = sockets.until_signal(requests_to_stop, grace, () => {
    sockets.receive_signals(others, queue => {
      // `exit_with_signal` leaves only five seconds, so it has to wait for the work.
      (code, other) = tasks.race(work, () => queue.next())
      if other is some(signal) { Signals.exit_with_signal(signal) }
      code
    })
  })

  some(signal) = received else return exit_code

  // On a busy machine, the runtime sometimes fails to exit by :xcpu, and gives its code instead.
  // A shell shows the same for both, so always give the code.
  if signal is :xcpu { return signal.exit_code() }
  Signals.exit_with_signal(signal)
  exit_code
}
