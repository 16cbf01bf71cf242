// Lets work that has a file half written stop cleanly when the program is told to end.
import sockets
import tasks
import unix { SignalKind }

pub data Interrupted { signal: SignalKind }

// Runs `work`, and cancels it at Ctrl-C, SIGTERM or SIGHUP. A signal that comes too late to stop it
// is dropped. Unlike `sockets.until_signal`, this never kills work that's still cleaning up, as it
// may be on a slow disk.
pub fn cancel_at_signal<E>(work: fn() fails E) {
  sockets.receive_signals([:int, :term, :hup], signals => {
    var received: SignalKind? = none
    tasks.cancel_when_with(edit received, work, first => { first = signals.next() }) catch failure {
      if received is some(signal) { fail Interrupted { signal } }
      fail failure
    }
  })
}

// Work only notices a signal when it waits, so a long computation has to call this often.
pub fn stop_if_canceled() {
  if not tasks.yield_now() { fail NoAnswer {} }
}
