// creep --out FOLDER PROGRAM...
must only panic explicitly

import cli
import error
import io
import settings
import tasks
import ./controller
import ./program { Assignment }
import ./progress { Unwatched }
import ./screen { Backlog, Screen }
import ./shutdown { Requests, Shutdown }
import ./supervisor

// Every request goes through the loop that has the claims on them.
claim never uses controller.Controller.ask except [supervisor.Supervisor.run]

// Runs a creep test on each of several rigs at once.
data Options {
  out: cli.File,       // where to keep each rig's log and report
  programs: Programs,  // a program file for each rig
}

type Programs = List<cli.File> where it.size > 0

Options is cli.Cli { out as "--out FOLDER", programs as "PROGRAM" }

// The program exits with the highest code of any rig.
const complete: u8 = 0
const ended_early: u8 = 1
const cannot_start: u8 = 2
const records_lost: u8 = 3
const needs_attention: u8 = 4

fn exit_code(outcome: supervisor.Outcome) -> u8 {
  code = match outcome.phase {
    :ended(stop, _) => if stop.reason is :completed { complete } else { ended_early }
    else => needs_attention
  }

  if outcome.is_saved { code } else { max(code, records_lost) }
}

fn highest_exit_code(outcomes: [supervisor.Outcome], unwatched: [Unwatched]) -> u8 {
  // The code is below 4 exactly when every rig's furnace has been seen to be off.
  claim (result < 4)
    == (unwatched.is_empty() and outcomes.all(outcome => outcome.phase is :ended(_, _)))

  // It's 0 exactly when every test is also complete and saved.
  claim (result == 0)
    == (unwatched.is_empty() and outcomes.all(outcome => {
      outcome.is_saved and outcome.phase is :ended(stop, _) and stop.reason is :completed
    }))

  claim result != 2

  if not unwatched.is_empty() { return needs_attention }
  outcomes.map(exit_code).max() else complete
}

// Different addresses can lead to one controller, as localhost and 127.0.0.1 do.
fn check_controllers_differ(assignments: [Assignment]) {
  found = tasks.map(assignments, assignment => controller.endpoints(assignment.controller))
  for index, endpoints in found {
    for endpoint in endpoints {
      other = found[..index].find_where(earlier => earlier.has(endpoint)) else continue
      (first, second) = (assignments[other].name, assignments[index].name)
      fail error.other("two programs are for {endpoint}: {first} and {second}")
    }
  }
}

// A rig to supervise, and how to start it.
data Run { assignment: Assignment, start: progress.Start }

fn sort_out_rigs(assignments: [Assignment], folder: Path) -> (List<Run>, List<Unwatched>) {
  var runs = List<Run>(), unwatched = List<Unwatched>()
  for assignment in assignments {
    start = progress.load(folder, assignment) catch Unwatched(left) {
      unwatched.push(left)
      continue
    }

    runs.push(Run { assignment, start })
  }

  (runs, unwatched + progress.left_out(folder, assignments))
}

fn run_all(assignments: [Assignment], folder: Path) -> u8 {
  // If it can't start, no rig is touched.
  claim if fails or result == 2 { supervisor.supervise never called }

  // These block every task while nobody is reading, so they're only for refusing to start. A lock
  // only logs if its wait has no end, and those here have one.
  claim never uses Console except [io.write_stdout]
  claim never uses Stderr
  claim never uses Log except [io.report, io.lock, io.append_lines]

  check_controllers_differ(assignments)
  io.make_folders(folder)
  _lock = io.lock("{folder}/", 0s) catch io.Error { reason: :busy, .. } {
    return io.report(cannot_start, "creep: another supervisor is using {folder.display()}")
  }

  (runs, unwatched) = sort_out_rigs(assignments, folder)
  outcomes = with Screen = Backlog.new(), Shutdown = Requests.new() {
    for left in unwatched { screen.sound(left.name, :unwatched(left.why)) }

    shutdown.listen_during(() => screen.print_during(() => {
      tasks.map(runs, run => supervisor.supervise(run.assignment, folder, run.start))
    }))
  }

  highest_exit_code(outcomes, unwatched)
}

fn main() -> u8 {
  options = cli.read<Options>("creep") catch e { return cli.report(e) }
  assignments = settings.load(() => {
    program.read_all(cli.given<Options>().programs.map(file => file.path()))
  }) catch e {
    return match e {
      cli.Error(problem) => cli.report(problem)
      settings.Invalid(problem) => settings.report(problem)
    }
  }

  run_all(assignments, options.out.path()) catch e { io.report(cannot_start, "creep: {e}") }
}
