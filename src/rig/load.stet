// Applying the load, and ending the test if it's changed at the rig.
part of rig

fn Rig.advance_loading(edit self, now: Moment, status: Status, has_changed_unseen: Bool) {
  proved require @phase is :loading

  if @is_switched_off(status) and @tries == 0 { return @stop(now, :switched_off) }
  if status.demand_n == @program.load {
    @phase = :holding
    return
  }

  if status.demand_n != 0 { return @stop(now, :load_changed) }

  // If a reply was lost, or the last run was killed, only the revision shows that the load never
  // went on.
  if has_changed_unseen { return @stop(now, :load_in_doubt) }

  // A change at the rig makes the controller ignore a load that was about to be sent.
  if @is_switched_off(status) { return @stop(now, :switched_off) }
  if @is_out_of_tries() { @stop(now, :load_refused) }
}

// Someone may have released the load in order to open the rig, so it's never put back.
fn Rig.stop_if_load_changed(edit self, now: Moment, status: Status) {
  if status.demand_n == @program.load { return }

  // At the first reply since a restart, the last run may have unloaded the rig itself, since an
  // unloading never waits to be saved.
  @stop(now, if @previous is none { :load_lost } else { :load_changed })
}

// A load that has been seen to go on is never asked for again, and a change to it ends the test.
spec fn Step.changed_load_ends_test(self, next: Rig) -> Bool {
  if in_hold(@was.phase) and @status is some(heard) {
    if heard.demand_n == @program.load {
      next.phase is :holding | :unloading(_) | :cooling(_, _)
    } else if @was.phase is :holding {
      next.phase.stop() is not none
    }
  }
}

// Once it's on, the test never goes back to applying it.
spec fn Step.load_is_never_applied_again(self, next: Rig) -> Bool {
  if @was.phase is :holding { next.phase is :holding or next.phase.stop() is not none }
}

// Nor is a load asked for again if it could have gone on and off between two replies.
spec fn Step.load_in_doubt_ends_test(self, next: Rig) -> Bool {
  if @was.phase is :loading
      and @request is :read
      and @status is some(heard)
      and @was.latest is some(earlier)
      and heard.revision != earlier.status.revision {
    next.phase is :holding or next.phase.stop() is not none
  }
}
