// creep PROGRAM...
import cli
import settings
import tasks
import ./program { Assignment }
import ./rig { Rig }
import ./screen { Backlog, Screen }
import ./shutdown { Requests, Shutdown }
import ./supervisor

// Runs a creep test on each of several rigs at once.
data Options {
  programs: Programs,  // a program file for each rig
}

type Programs = List<cli.File> where it.size > 0

Options is cli.Cli { programs as "PROGRAM" }

// 0 is for a test that's complete, 1 for one that ended early but safely, and 4 for a rig that
// someone has to look at.
fn exit_code(rig: Rig) -> u8 {
  match rig.phase {
    :ended(stop, _) => if stop.reason is :completed { 0 } else { 1 }
    :left_alone(stop) if stop.reason is :interrupted => 1
    else => 4
  }
}

fn run_all(assignments: [Assignment]) -> u8 {
  with Screen = Backlog.new(), Shutdown = Requests.new() {
    codes = shutdown.listen_during(() => screen.print_during(() => {
      tasks.map(assignments, assignment => exit_code(supervisor.supervise(assignment)))
    }))

    codes.max() else 0
  }
}

fn main() -> u8 {
  _ = cli.read<Options>("creep") catch e { return cli.report(e) }
  assignments = settings.load(() => {
    program.read_all(cli.given<Options>().programs.map(file => file.path()))
  }) catch e {
    return match e {
      cli.Error(problem) => cli.report(problem)
      settings.Invalid(problem) => settings.report(problem)
    }
  }

  run_all(assignments)
}
