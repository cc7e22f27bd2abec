// Keeps a rig's progress, stretch log and report in the results folder. That's done in a task of
// its own, so a slow or failing disk never delays a poll or a shutdown.
import cores
import io
import tasks
import ./program { Assignment }
import ./progress
import ./report
import ./rig { Rig }
import ./screen
import ./stretch_log

const retry_after = 30s

// A write that has taken this long raises an alarm, and doesn't hold up the exit any longer.
const patience = 30s

// Another program that has locked the log mustn't hold up the other records.
const max_lock_wait = 500ms

// Each rig has its own.
pub shared port Records = Outbox {
  post,
  take_batch,
  close,
  is_closed,
  changed,
  note_hold_saved,
  is_hold_saved,
}

// A rig as it last stood, and the rows of its log that haven't been written yet.
pub data Batch { rig: Rig, rows: Text }

pub type Outbox {
  waiting: Batch? = none,
  is_finished: Bool = false,
  has_saved_hold: Bool = false,
  notify: tasks.Notify,
}

pub fn Outbox.new() -> Outbox { Outbox { notify: tasks.Notify.new() } }
pub fn Outbox.take_batch(edit self) -> Batch? { @waiting.take() }
pub fn Outbox.is_closed(self) -> Bool { @is_finished }
pub fn Outbox.note_hold_saved(edit self) { @has_saved_hold = true }
pub fn Outbox.is_hold_saved(self) -> Bool { @has_saved_hold }
pub fn Outbox.changed(self) -> tasks.Notify { @notify }

pub fn Outbox.post(edit self, take batch: Batch) {
  @waiting = merge(@waiting.take(), batch)
  @notify.wake_all()
}

pub fn Outbox.close(edit self) {
  @is_finished = true
  @notify.wake_all()
}

fn merge(take older: Batch?, take newer: Batch) -> Batch {
  some(first) = take older else return newer
  Batch { rig: newer.rig, rows: first.rows + newer.rows }
}

// Writes what's posted until the outbox is closed. Returns whether all of it was saved.
pub fn keep(folder: Path, assignment: Assignment) -> Bool {
  tasks.cancel_when(
    () => write_until_closed(folder, assignment),
    () => {
      if wait_for_close(forever) { _ = tasks.sleep(patience) }
    },
  )
}

fn wait_for_close(limit: Duration) -> Bool {
  Records.changed().wait_until(limit, () => Records.is_closed())
}

fn write_until_closed(folder: Path, assignment: Assignment) -> Bool {
  var unsaved: Batch? = none
  while not tasks.is_canceled() {
    is_last_try = Records.is_closed()
    if Records.take_batch() is some(batch) { unsaved = merge(unsaved.take(), batch) }
    if edit unsaved is some(batch) {
      if write_all(folder, assignment, edit batch) {
        unsaved = none
      } else if is_last_try {
        return false
      } else {
        _ = wait_for_close(retry_after)
      }
    } else if is_last_try {
      return true
    } else {
      _ = Records.changed().wait()
    }
  }

  false
}

type Record = progress | log | report

// Returns whether every record was written. One that fails doesn't stop the others.
fn write_all(folder: Path, assignment: Assignment, edit batch: Batch) -> Bool {
  var is_saved = true
  for record in Record.all {
    if not try_to_write(record, folder, assignment, edit batch) { is_saved = false }
  }

  is_saved
}

fn try_to_write(record: Record, folder: Path, assignment: Assignment, edit batch: Batch) -> Bool {
  tasks.cancel_when(
    () => write(record, folder, assignment, edit batch),
    () => {
      while tasks.sleep(patience) is :woke {
        screen.tell(assignment.name, "ALARM: the disk isn't answering")
      }
    },
  ) catch e {
    screen.tell(assignment.name, "ALARM: the records can't be saved: {e}")
    return false
  }

  true
}

// The rows leave the batch once they're saved, so that a retry doesn't repeat them.
fn write(record: Record, folder: Path, assignment: Assignment, edit batch: Batch) {
  // The load is only let on once a hold has been saved.
  claim before Records.note_hold_saved() {
    any progress.save(_, _, saved) returned _ { saved.ledger is not none }
  }

  name = assignment.name
  match record {
    :progress => {
      cores.without_blocking(() => progress.save(folder, assignment, batch.rig))
      if batch.rig.ledger is not none { Records.note_hold_saved() }
    }
    :log => {
      cores.without_blocking(() => {
        io.append_lines("{folder}/{name}.csv", batch.rows, stretch_log.header, max_lock_wait)
      })

      batch.rows.clear()
    }
    :report => {
      text = report.write(name, batch.rig)
      cores.without_blocking(() => io.save("{folder}/{name}.txt", text))
    }
  }
}
