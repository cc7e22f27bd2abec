// Tells the rigs that a signal has asked the program to stop. Nothing is canceled and there's no
// deadline, since each rig has to go on talking to its controller until it's safe.
import sockets
import tasks

const signaled = tasks.Notify.new()

pub shared port Shutdown = Requests { add, count }

pub type Requests { received: Int = 0 }

pub fn Requests.new() -> Requests { Requests {} }
pub fn Requests.count(self) -> Int { @received }

pub fn Requests.add(edit self) {
  @received += 1
  signaled.wake_all()
}

// Runs `work`, and counts the signals that arrive meanwhile.
pub fn listen_during<R: Owned>(work: fn() -> R) -> R {
  sockets.receive_signals([:int, :term, :hup, :quit], signals => {
    tasks.cancel_when(work, () => {
      while signals.next() is some(signal) {
        // A terminal that closes sends several hangups, and they're all one request.
        if signal is not :hup or Shutdown.count() == 0 { Shutdown.add() }
      }
    })
  })
}

// Sleeps, but wakes as soon as there have been more than `seen` requests.
pub fn sleep(time: Duration, seen: Int) {
  _ = signaled.wait_until(time, () => Shutdown.count() > seen)
}
