// creep PROGRAM...
import cli
import settings
import ./program

// Runs a creep test on each of several rigs at once.
data Options {
  programs: Programs,  // a program file for each rig
}

type Programs = List<cli.File> where it.size > 0

Options is cli.Cli { programs as "PROGRAM" }

fn main() -> u8 {
  _ = cli.read<Options>("creep") catch e { return cli.report(e) }
  assignments = settings.load(() => {
    program.read_all(cli.given<Options>().programs.map(file => file.path()))
  }) catch e {
    return match e {
      cli.Error(problem) => cli.report(problem)
      settings.Invalid(problem) => settings.report(problem)
    }
  }

  for assignment in assignments {
    Console.print("{assignment.name} is at {assignment.address}")
  }

  0
}
