// Keeps a rig's progress, stretch log and report in the results folder. That's done in a task of
// its own, so a slow or failing disk never delays a poll or a shutdown.
import cores
import io
import tasks
import ./program { Assignment }
import ./progress
import ./report
import ./rig { Rig }
import ./screen
import ./stretch_log

const retry_after = 30s

// A write that has taken this long raises an alarm, and doesn't hold up the exit any longer.
const patience = 30s

// Another program that has locked the log mustn't hold up the other records.
const max_lock_wait = 500ms

// Each rig has its own.
pub shared port Records = Outbox {
  post,
  take_batch,
  close,
  is_closed,
  has_news,
  changed,
  note_hold_saved,
  is_hold_saved,
}

// A rig as it last stood, and the rows of its log that haven't been written yet.
pub data Batch { rig: Rig, rows: Text }

pub type Outbox {
  waiting: Batch? = none,
  is_finished: Bool = false,
  has_saved_hold: Bool = false,
  notify: tasks.Notify,
}

pub fn Outbox.new() -> Outbox { Outbox { notify: tasks.Notify.new() } }
pub fn Outbox.take_batch(edit self) -> Batch? { @waiting.take() }
pub fn Outbox.is_closed(self) -> Bool { @is_finished }
pub fn Outbox.has_news(self) -> Bool { @waiting is not none or @is_finished }
pub fn Outbox.note_hold_saved(edit self) { @has_saved_hold = true }
pub fn Outbox.is_hold_saved(self) -> Bool { @has_saved_hold }
pub fn Outbox.changed(self) -> tasks.Notify { @notify }

pub fn Outbox.post(edit self, take batch: Batch) {
  @waiting = merge(@waiting.take(), batch)
  @notify.wake_all()
}

pub fn Outbox.close(edit self) {
  @is_finished = true
  @notify.wake_all()
}

fn merge(take older: Batch?, take newer: Batch) -> Batch {
  some(first) = take older else return newer
  Batch { rig: newer.rig, rows: first.rows + newer.rows }
}

// Writes what's posted until the outbox is closed. Returns whether all of it was saved.
pub fn keep(folder: Path, assignment: Assignment) -> Bool {
  tasks.cancel_when(
    () => write_until_closed(folder, assignment),
    () => {
      if wait_for_close(forever) { _ = tasks.sleep(patience) }
    },
  )
}

fn wait_for_close(limit: Duration) -> Bool {
  Records.changed().wait_until(limit, () => Records.is_closed())
}

type Record = progress | log | report

// When to write each record that's out of date. Each has its own time, so that one which has
// failed waits for its retry alone.
type Schedule = Map<Record, MonotonicTime>

fn write_until_closed(folder: Path, assignment: Assignment) -> Bool {
  var unsaved: Batch? = none, schedule: Schedule = Map()
  while not tasks.is_canceled() {
    is_last_try = Records.is_closed()
    if Records.take_batch() is some(batch) {
      unsaved = merge(unsaved.take(), batch)
      for record in Record.all { _ = schedule.get_or_insert(record, Clock.monotonic()) }
    }

    if edit unsaved is some(batch) {
      write_due(folder, assignment, edit batch, edit schedule, is_last_try)
    }

    if is_last_try { return schedule.is_empty() }
    if schedule.is_empty() { unsaved = none }
    time_to_retry = schedule.map((_, due) => due - Clock.monotonic()).min() else forever
    _ = Records.changed().wait_until(time_to_retry, () => Records.has_news())
  }

  false
}

// The last try doesn't wait until a retry is due.
fn write_due(
  folder: Path,
  assignment: Assignment,
  edit batch: Batch,
  edit schedule: Schedule,
  is_last_try: Bool,
) {
  for record in Record.all {
    due = schedule.get(record) else continue
    if Clock.monotonic() < due and not is_last_try { continue }
    if try_to_write(record, folder, assignment, edit batch) {
      _ = schedule.swap_remove(record)
    } else {
      schedule[record] = Clock.monotonic() + retry_after
    }
  }
}

fn try_to_write(record: Record, folder: Path, assignment: Assignment, edit batch: Batch) -> Bool {
  tasks.cancel_when(
    () => write(record, folder, assignment, edit batch),
    () => {
      while tasks.sleep(patience) is :woke { screen.sound(assignment.name, :disk_silent) }
    },
  ) catch e {
    screen.sound(assignment.name, :not_saved("{e}"))
    return false
  }

  true
}

// The rows leave the batch once they're saved, so that a retry doesn't repeat them.
fn write(record: Record, folder: Path, assignment: Assignment, edit batch: Batch) {
  // The load is only let on once a hold has been saved.
  claim before Records.note_hold_saved() {
    any progress.save(_, _, saved) returned _ { saved.ledger is not none }
  }

  name = assignment.name
  match record {
    :progress => {
      cores.without_blocking(() => progress.save(folder, assignment, batch.rig))
      if batch.rig.ledger is not none { Records.note_hold_saved() }
    }
    :log => {
      cores.without_blocking(() => {
        io.append_lines("{folder}/{name}.csv", batch.rows, stretch_log.header, max_lock_wait)
      })

      batch.rows.clear()
    }
    :report => {
      text = report.write(name, batch.rig)
      cores.without_blocking(() => io.save("{folder}/{name}.txt", text))
    }
  }
}
