// The command line.
import cli
import ./job { Job }

// Runs a job on a laptop that sleeps.
pub data Options {
  grace: Length = 10s,  // the awake time that the job has to quit before it's killed
  program: cli.Setting,
  arguments: cli.Rest,
}

pub Options is cli.Cli {
  grace as "--grace LENGTH", program as "PROGRAM", arguments as "ARGUMENT"
}

type Length = Duration where it > 0s, "has to be more than zero"

pub fn Options.job(self) -> Job {
  Job { program: @program.text(), arguments: @arguments.texts(), grace: @grace }
}
