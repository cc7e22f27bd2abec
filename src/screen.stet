// What the technician sees. An ordinary print would stop every rig while nobody was reading it, as
// after Ctrl-S, so lines wait here for a task of their own.
import exec
import io
import net
import tasks
import time
import ./alarms { Alarm }

const max_waiting = 10_000
const changed = tasks.Notify.new()

// How long a slow reader may hold up the exit.
const last_lines_limit = 5s

pub shared port Screen = Backlog { show, take_text, close, is_closed }

pub type Backlog { lines: Deque<Text> = Deque(), dropped: Int = 0, is_finished: Bool = false }

// The newest lines are the ones to keep, since they say how things stand.
pub fn Backlog.show(edit self, take line: Text) {
  if @lines.size >= max_waiting {
    _ = @lines.pop_front()
    @dropped += 1
  }

  @lines.push_back(line)
  changed.wake_all()
}

pub fn Backlog.take_text(edit self) -> Text {
  var text = if @dropped > 0 { "({@dropped} lines were dropped while nobody read)\n" } else { "" }
  @dropped = 0
  while @lines.pop_front() is some(line) { text.add("{line}\n") }
  text
}

pub fn Backlog.close(edit self) {
  @is_finished = true
  changed.wake_all()
}

pub fn Backlog.is_closed(self) -> Bool { @is_finished }

pub fn Backlog.new() -> Backlog { Backlog {} }

pub fn tell(rig_name: Str, message: Str) {
  Screen.show("{time.format(Clock.now().round_down(1s))} {rig_name}: {message}")
}

pub fn sound(rig_name: Str, alarm: Alarm) { tell(rig_name, "ALARM: {alarm.words()}") }

// Runs `work`, and prints the lines that it shows.
pub fn print_during<R: Owned>(work: fn() -> R) -> R {
  (outcome, _) = tasks.all(
    () => {
      finished = work()
      Screen.close()
      finished
    },
    () => tasks.cancel_when(print_until_closed, () => {
      if changed.wait_until(forever, () => Screen.is_closed()) { _ = tasks.sleep(last_lines_limit) }
    }),
  )
  outcome
}

fn print_until_closed() {
  var standard_error: net.ConnId? = none
  loop {
    text = Screen.take_text()
    if text.is_empty() and (Screen.is_closed() or changed.wait() is not :woke) { return }

    // A pipe takes a line whole or not at all. A write that's cut off would change the exit code.
    for line in text.lines() {
      io.write_stdout("{line}\n") catch e {
        if e.reason is :canceled { return }
        print_error(edit standard_error, "{line}\n")
      }
    }
  }
}

// If standard output has gone, an alarm may still get through on standard error. It's written as a
// connection, which is opened on first use, since that only makes this task wait.
fn print_error(edit stream: net.ConnId?, line: Str) {
  if stream is none and Exec.standard_stream(:error) is :ok(opened) { stream = opened }
  if stream is some(connection) {
    connection.add(line) catch _ {}
  }
}
