// Prints a rig's alarm for overheating again and again. That's done in a task of its own, so that
// it neither waits for a request nor cuts one short.
import tasks
import ./screen

// Each rig has its own.
pub shared port OverheatingReminder = Switch { switch_on, is_on, changed }

pub type Switch { is_set: Bool = false, notify: tasks.Notify }

pub fn Switch.new() -> Switch { Switch { notify: tasks.Notify.new() } }
pub fn Switch.is_on(self) -> Bool { @is_set }
pub fn Switch.changed(self) -> tasks.Notify { @notify }

pub fn Switch.switch_on(edit self) {
  @is_set = true
  @notify.wake_all()
}

// Prints it at each `interval` after the reminder is switched on, until it's canceled.
pub fn repeat(rig_name: Str, interval: Duration) {
  if not OverheatingReminder.changed().wait_until(forever, () => OverheatingReminder.is_on()) {
    return
  }

  while tasks.sleep(interval) is :woke { screen.sound(rig_name, :overheated) }
}
