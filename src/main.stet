// lidwatch [OPTIONS] PROGRAM [ARGUMENT...]
//
// Supervises a job on a laptop that often sleeps.
import cli
import sockets
import ./options { Options }
import ./outcome { own_failure_code }
import ./runner

fn main() -> u8 {
  given = cli.read<Options>("lidwatch") catch e {
    _ = cli.report(e)
    return own_failure_code
  }

  plan = given.plan()
  ending = sockets.receive_signals(runner.caught_signals, signals => runner.run(plan, signals))

  // Shells expect a program to end by the signal that it received.
  if ending is :interrupted(signal) { Signals.exit_with_signal(signal) }
  ending.exit_code()
}
