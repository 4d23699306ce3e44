// lidwatch [OPTIONS] PROGRAM [ARGUMENT...]
//
// Supervises a job on a laptop that often sleeps.
import cli
import io
import sockets
import system
import zone
import ./options { Options }
import ./outcome { own_failure_code }
import ./runner { Runner, caught_signals }

fn supervise(given: Options) -> u8 {
  here = zone.local(system.time_zone())
  var supervision = Runner.new(given.plan(Clock.now(), here))
  ending = sockets.receive_signals(caught_signals, signals => supervision.run(signals))
  io.print_error(supervision.report(ending).trim_end())

  // Shells expect a program to end by the signal that it received.
  if ending is :interrupted(signal) { Signals.exit_with_signal(signal) }
  ending.exit_code()
}

fn main() -> u8 {
  given = cli.read<Options>("lidwatch") catch e {
    _ = cli.report(e)
    return own_failure_code
  }

  supervise(given) catch e { io.report(own_failure_code, "lidwatch: {e}") }
}
