// One rig's test, from the first look at the rig until its furnace is off. It uses no ports: the
// caller asks `next_request` what to send, and passes the reply to `observe`.
//
// This file has the state, and the order of the steps that change it. Each part has one subject's
// code, followed by the rules that `observe` and `note_time` claim about it.
part rig/phase
part rig/terms
part rig/requests
part rig/replies
part rig/first_check
part rig/soak
part rig/load
part rig/clock
part rig/specimen
part rig/trip
part rig/stopping
part rig/deadlines
part rig/reheating
part rig/upgrade

import bytes { Bytes }
import ./alarms { Alarm, Alarms, Raised, Standing, only_adds, overheatings, reheatings, standings }
import ./confirmation { Sighting, is_waited_for }
import ./ledger { Ledger }
import ./overheating { Overheating }
import ./program { Celsius, Program }
import ./protocol { Cool, Heat, Load, Request, Status }
import ./readings { Reading, Verdict, confirms_unloading, judge, looks_loaded, looks_unloaded }
import ./rupture { Rupture }
import ./steadiness { Steadiness }
import ./strains { Strains, shows_strain }

// Whether a reply has shown the furnace set to its target. If one has, a specimen that's under load
// has to be kept hot. If that was in this run, a furnace that's now off was switched off at the
// rig, and not by whatever ended the last run.
type TargetSeen = not_yet | in_earlier_run | in_this_run

pub type Rig {
  pub readonly program: Program,
  pub readonly began: Moment,
  pub readonly updated: Moment,
  pub readonly phase: Phase = :checking,
  pub readonly alarms: Alarms = Alarms.new(),

  // The last request, and the last two replies.
  last_request: Request = :read,
  was_answered: Bool = false,
  pub readonly previous: Reading? = none,
  pub readonly latest: Reading? = none,

  // The revision in `latest`, which is kept apart because it's saved and `latest` isn't. After a
  // restart, only this shows whether the load went on and was released in between.
  last_revision: Int? = none,

  // How often the first `heat`, or the `load`, has been sent and not taken.
  tries: Size = 0,

  // The furnace. This test may have taken the place of one that left it on.
  target_seen: TargetSeen = :not_yet,
  replaces_unfinished_soak: Bool = false,

  // The soak, and when the waits for its three alarms began. `sensors_heard_at` is the last fresh
  // reading of every sensor, in the band or not, or else the start of this run.
  pub readonly soak: Steadiness = Steadiness.new(),
  sensors_heard_at: Moment,
  above_band_since: Moment? = none,
  heating_began: Moment? = none,

  // The hold, which has no ledger until the soak is over. The wait for its alarm begins at
  // `clock_ran_at`, which is the last good reading that left the clock running. Until this run has
  // had one, it's the last reading of the soak, or the time of resuming.
  pub readonly ledger: Ledger? = none,
  clock_ran_at: Moment,

  // The results.
  pub readonly rupture: Rupture = Rupture.new(),
  pub readonly strains: Strains = Strains.new(),
  pub readonly overheating: Overheating = Overheating.new(),
}
  // A test is only called complete once it has all of its qualified time.
  claim if @phase.stop() is some(stop) and stop.reason is :completed {
    @ledger is some(book) and book.qualified >= @program.hold
  }

  claim if @phase is :checking | :heating { @ledger is none }
  claim if @latest is some(reading) { @last_revision == reading.status.revision }

  // The rest are about changes. A private method is only one step of a public one, so it's covered
  // by its callers. They all go by the program, so that has to stay the technician's.
  claim every pub method { @program == old @program }

  // However a hold is stopped, its time is accounted for up to that moment. Only a running clock
  // ends sooner, at a reading that's still recent.
  claim every pub method {
    if in_hold(old @phase) and @phase.stop() is some(stop) and @ledger is some(book) {
      book.through == stop.at
        or (book.pause is none and stop.at - book.through <= @program.quiet_after)
    }
  }

  // A test only ends for rupture, strain or overheating once that's confirmed.
  claim every pub method {
    if (old @phase).stop() is none and @phase.stop() is some(stop) {
      (stop.reason is not :ruptured or @rupture.confirmation.confirmed is not none)
        and (stop.reason is not :strain_limit or @strains.limit.confirmed is not none)
        and (stop.reason is not :overheated or @overheating.confirmation.confirmed is not none)
    }
  }

  // A test that's ending never goes on again, keeps its result, and counts no more time.
  claim every pub method {
    if (old @phase).stop() is some(stop) { @phase.stop() == stop and @ledger == old @ledger }
  }

  // Nothing but a reply changes the strains or confirms a rupture, so resuming a test doesn't.
  claim every pub method except [observe] {
    @strains == old @strains and @rupture.confirmation == old @rupture.confirmation
  }

  // The same goes for overheating.
  claim every pub method except [observe] { @overheating == old @overheating }

  // Its alarm is listed once, and only once it's confirmed.
  claim every pub method {
    overheatings(@alarms) == overheatings(old @alarms)
      or (overheatings(old @alarms).is_empty()
        and overheatings(@alarms).size == 1
        and @overheating.confirmation.confirmed is not none)
  }

  // An alarm stays on the list, and waits to be printed until the caller takes it.
  claim every pub method except [take_unprinted_alarms] { only_adds(old @alarms, @alarms) }

  // Heating again only counts as warned of once it's on the list.
  claim every pub method except [observe, note_time] {
    @alarms.has_warned_of_reheating == old @alarms.has_warned_of_reheating
  }

  // A furnace that may be heating is remembered until its test goes further, or is left alone.
  claim every pub method {
    if (old self).may_be_heating() {
      @may_be_heating() or @phase.has_passed_check() or @phase is :left_alone(_)
    }
  }

// What was heard before a restart shows nothing about the rig afterward, so it isn't saved.
pub Rig is Bytes {
  is_saved = true
  version = 2
  fn upgrade(take old: RigV1) -> Rig { old.upgraded() }
  skip soak
  skip previous
  skip latest
  skip heating_began
  skip above_band_since
  skip last_request
  skip was_answered
  skip tries
}

pub fn Rig.new(program: Program, now: Moment, replaces_unfinished_soak: Bool = false) -> Rig {
  claim result.program == program and result.phase is :checking
  claim result.may_be_heating() == replaces_unfinished_soak
  claim result.alarms.raised.is_empty() and not result.alarms.has_warned_of_reheating
  claim result.rupture.last_loaded is none and result.strains.zero is none
  claim [result.rupture.confirmation, result.strains.limit, result.overheating.confirmation].all(
    end => { end.wait is none and end.confirmed is none }
  )

  strains = Strains.new(program.gauge)
  Rig {
    program,
    began: now,
    updated: now,
    replaces_unfinished_soak,
    sensors_heard_at: now,
    clock_ran_at: now,
    strains,
  }
}

// Takes up a saved test again. Nobody was watching since it was saved, so that time is a gap.
pub fn Rig.resume(edit self, now: Moment) {
  claim qualified_in(@ledger) == qualified_in(old @ledger) and not @is_counting()
  claim @phase == old @phase and @heating_began == now
  claim @target_seen == if old @target_seen is :not_yet { :not_yet } else { :in_earlier_run }
  claim if @overheating.is_confirmed() and not @is_over() {
    not overheatings(@alarms).is_empty() and @alarms.unprinted.has(:overheated)
  }

  claim if in_hold(@phase) and @ledger is some(book) {
    book.pause is some(gap) and gap.to == now and gap.causes.has(:supervisor_down)
  }

  if @phase.is_in_hold() and edit @ledger is some(book) {
    @rupture.resume(book.last_good_reading())
    book.note(now, :bad(:supervisor_down), @program)
  }

  if @overheating.is_confirmed() and not @is_over() { @alarms.resume_overheating(now) }
  if @target_seen is :in_this_run { @target_seen = :in_earlier_run }
  @updated = now
  (@sensors_heard_at, @heating_began, @clock_ran_at) = (now, now, now)
}

// What a restart couldn't find out again, so that each has to be saved at once.
pub data Findings {
  has_borne_load: Bool = false,
  has_zero: Bool = false,
  strains_reached: Int = 0,
  has_overheated: Bool = false,
  alarms_raised: Int = 0,
}

pub fn Rig.findings(self) -> Findings {
  Findings {
    has_borne_load: @rupture.last_loaded is not none,
    has_zero: @strains.zero is not none,
    strains_reached: @strains.listed.count(mark => mark.confirmation.is_confirmed()),
    has_overheated: @overheating.is_confirmed(),
    alarms_raised: @alarms.raised.size,
  }
}

pub fn Rig.take_unprinted_alarms(edit self) -> List<Alarm> {
  claim result == old @alarms.unprinted and @alarms.raised == old @alarms.raised

  @alarms.take_unprinted()
}

// Takes in how a request ended. `status` is none if there was no reply.
pub fn Rig.observe(edit self, request: Request, asked_at: Moment, now: Moment, status: Status?) {
  spec step = Step { was: old self, program: old @program, request, asked_at, now, status }

  // rig/replies.stet
  claim step.keeps_the_replies(self)
  claim step.keeps_the_request_and_target(self)

  // rig/first_check.stet
  claim step.check_needs_the_load_off(self)

  // rig/soak.stet
  claim step.soak_only_grows_in_band(self)
  claim step.leaving_the_band_restarts_soak(self)
  claim step.quiet_sensor_restarts_soak(self)
  claim step.silence_restarts_soak(self)
  claim step.soak_is_timed_from_heating(self)
  claim step.switching_off_ends_test(self)
  claim step.nothing_else_is_switching_off(self)

  // rig/load.stet
  claim step.changed_load_ends_test(self)
  claim step.load_is_never_applied_again(self)
  claim step.load_in_doubt_ends_test(self)

  // rig/clock.stet
  claim step.only_good_readings_count(self)
  claim step.each_good_reading_counts(self)
  claim step.paused_clock_counts_nothing(self)
  claim step.leaving_the_band_pauses_clock(self)
  claim step.bad_reading_pauses_clock(self)
  claim step.silence_pauses_clock(self)
  claim step.only_running_clock_delays_alarm(self)
  claim step.hold_ends_with_its_time(self)

  // rig/specimen.stet
  claim step.only_fresh_readings_give_results(self)
  claim step.rupture_is_waited_for(self)
  claim step.rupture_follows_last_load(self)
  claim step.loaded_specimen_is_not_broken(self)
  claim step.zero_is_first_strain(self)
  claim step.strain_limit_is_waited_for(self)
  claim step.listed_strains_are_kept(self)
  claim step.listed_strains_are_waited_for(self)
  claim step.rupture_or_limit_ends_hold(self)
  claim step.no_glitch_ends_hold(self)

  // rig/trip.stet
  claim step.overheating_is_waited_for(self)
  claim step.highest_temperature_is_kept(self)
  claim step.overheating_ends_test(self)
  claim step.overheating_has_its_alarm(self)
  claim step.no_false_trip(self)

  // rig/stopping.stet
  claim step.stop_is_dated(self)
  claim step.cooling_needs_the_load_off(self)
  claim step.cooling_needs_nothing_else(self)
  claim step.returning_load_is_unloaded(self)
  claim step.slow_unloading_has_its_alarm(self)
  claim step.test_ends_off_or_with_an_alarm(self)

  // rig/reheating.stet
  claim step.reheating_has_one_alarm(self)

  // Each step's own claims say just enough that the prover needn't look inside it, which would make
  // these take minutes.
  if @is_over() { return }
  has_changed_unseen = request is :read and status?.revision != @last_revision
  @take_in(request, asked_at, now, status)
  @time_soak(now, status)
  sighting = @run_clock(now)
  @watch_specimen(sighting)

  // The first reason to stop is the result, so these are in order of rank.
  @stop_if_complete(now)
  if status is some(heard) { @advance(now, heard, has_changed_unseen) }
  @stop_for_rupture_or_strain(now)
  @watch_for_overheating(sighting)

  spec so_far = @alarms
  @note_time(now)
  proof alarms.additions_add_up(old @alarms, so_far, @alarms)
}

// Moves on to the phase that a reply calls for.
fn Rig.advance(edit self, now: Moment, status: Status, has_changed_unseen: Bool) {
  claim qualified_in(@ledger) == qualified_in(old @ledger)
  claim (@ledger == old @ledger and @clock_ran_at == old @clock_ran_at)
    or (old @phase is :heating and @phase is :loading and @ledger == Ledger.new(now))
  claim if old @phase is :checking | :checking_to_stop(_) and @phase.has_passed_check() {
    load_is_off(@previous, @latest, @program)
  }

  claim @heating_began
    == if old @phase is :checking and @phase is :heating { now } else { old @heating_began }
  claim if (old @phase).stop() is some(stop) {
    @phase.stop() == stop
  } else if @phase.stop() is some(stop) {
    stop.at == now and stop.reason is not :completed | :ruptured | :strain_limit | :overheated
  }

  match @phase {
    :checking | :checking_to_stop(_) => @advance_check(now, status)
    :heating => @advance_soak(now, status)
    :loading => @advance_loading(now, status, has_changed_unseen)
    :holding => @stop_if_load_changed(now, status)
    :unloading(_) | :cooling(_, _) => @advance_shutdown(now, status)
    :ended(_, _) | :left_alone(_) => {}
  }
}

// Does what has fallen due, whether or not a request has ended. That's to end a first check that
// has taken too long, to raise or clear the standing alarm, and to warn of heating again.
pub fn Rig.note_time(edit self, now: Moment) {
  // rig/first_check.stet
  claim time_only_ends_check(old self, self)

  // rig/deadlines.stet
  claim slow_shutdown_has_its_alarm(self, now)
  claim overdue_soak_has_an_alarm(self, now)
  claim paused_clock_has_its_alarm(old self, self, now)
  claim new_standing_alarm_is_listed(old self, self, now)

  // rig/reheating.stet
  claim no_reheating_without_alarm(self, now)
  claim only_lost_heat_has_that_alarm(old self, self, now)

  // Nothing is left overdue, so there's always time for the next request.
  claim @time_to_alarm(now) > 0s

  // The rest of the test stays as it was.
  claim @ledger == old @ledger and @soak == old @soak
  claim overheatings(@alarms) == overheatings(old @alarms)
  claim @latest == old @latest and @previous == old @previous
  claim @last_request == old @last_request and @was_answered == old @was_answered
  claim @target_seen == old @target_seen and @heating_began == old @heating_began

  @updated = now
  @end_overdue_check(now)
  @alarms.set_standing(now, @due_alarm(now))
  @warn_of_reheating(now)
}
