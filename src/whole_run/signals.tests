// Signals that are sent to lidwatch itself.
import exec { Script }
import unix
import ../main { Sync, lidwatch, save_after_the_start, saved, slow_save, timed }

with main

test "a signal stops the job, even during a restart, and then ends lidwatch" {
  signal = each<unix.SignalKind>(:int, :term, :hup, :quit)
  Signals.after(each(30s, 65s), signal)
  expect lidwatch("--awake 1m=restart stubborn") == signal.exit_code()
  expect Exec.calls.size == 1 and Exec.signals == [:term, :cont, :kill]
  expect Signals.exit_signal == signal
}

test "a signal during the last save still ends lidwatch" {
  Signals.after(5m + 1s, :int)

  // The job's start and each of its first four minutes are saved before its end is.
  last_save = save_after_the_start + 4 + 1
  (_, awake) = simulate(replay: slow_save(last_save, 5s), () => timed("--report report maps"))
  expect awake == 5m + 5s
  expect Signals.exit_signal == :int
}

test "whenever signals come before lidwatch has finished, it ends by the last, but for Ctrl-Z" {
  // The save after the job's start is followed by the one after its end. Either one keeps lidwatch
  // there for 9s, however soon the job ends.
  fault = slow_save(save_after_the_start + each(0, 1), 9s, each(Sync.all))
  Exec.register("maps", Script { steps: [:sleep(500ms)] })
  first_at = each(250ms, 500ms, 750ms, 8s)
  (sent, expected) = each<(List<unix.SignalKind>, unix.SignalKind?)>(
    ([:int], :int),
    ([:hup, :term], :term),
    ([:quit, :tstp], :quit),
    ([:tstp], none),
  )
  apart = each(0ms, 400ms)
  for at, signal in sent { Signals.after(first_at + apart * at, signal) }

  _ = simulate(replay: fault, () => timed("--report report maps"))
  expect Signals.exit_signal == expected and not saved().contains("wasn't over")
}

test "Ctrl-Z is ignored" {
  Signals.after(5s, :tstp)
  expect timed("maps") == (0, 5m)
}
