import codec
import ./deadline { Deadline }
import ./laptop { after, after_a_boot, morning }
import ./outcome { Outcome }
import ./rules { Rule }
import ./supervisor { Look }

fn a_record(sleeps: Int) -> Record {
  nap = Rule { trigger: :sleep(1h), action: :refresh }
  var supervisor = Supervisor.new(morning(), [nap], 10s)
  supervisor.carry_on(after_a_boot(morning(), -1h), has_booted: true, grace: 10s)
  for _ in 0..sleeps {
    _ = supervisor.decide(Look { now: after(supervisor.timeline.latest, awake: 1h, asleep: 2h) })
    supervisor.note(:sent(:hup))
  }

  six = Deadline.parse("06:00") else panic("it's a time")
  terms = Terms { command: ["maps", "north"], rules: [nap], calendar: [(six, :stop)] }
  Record { terms, boot: "first", supervisor }
}

test "a record reads back, even after years of sleeps" {
  saved = a_record(each(0, 3, 10_000))
  expect decode(saved.encode()) == saved
}

test "a record that's cut short, added to or damaged isn't read" {
  whole = a_record(2).encode()
  expect decode(whole + [0]) is none and decode(whole + whole) is none
  for at in 0..whole.size {
    var damaged = copy whole
    damaged[at] ^= 1
    expect decode(whole[..at]) is none and decode(damaged) is none
  }
}

// An earlier version saved these two for `--awake 1s maps`, as that limit passed. In the first the
// job is being stopped and has left its traces, and in the second it had just exited with 3.
const while_stopping = """
  6c69647761746368207265636f72640a840e24417156d227da8ade33dd69d68bff9e77deb6e123e683e610ec08f2e083
  36035681c090831c0032a39ea91c401a6eac3a1c4076f130041e40c2ec39766406a104610ab815c74ae76a1a40420f00
  c0cce31e0080dd39766406831c0032a39ea91c00d85eac3a1c0034e230041e0080dd39766406c1ac9d8242479beac1cc
  e31a40420fc0b6e1a104af2ead429ea9c0abc1700f8242479beac1cce31a40420fc0b6e11a40420f1e40c2ec39766406
  00008242479beac1cce31a40420fc0b6e11a8096986000c13aca1c4076f13004456669727374832f279ea9ebd9a10242
  479beac1cce31a40420fc0b6e16061446d617073847937a645cd7ba9fd6219bc021864e901bc0219bb02492f68657265
  2f72756edcb88f7a
  """

const after_failing = """
  6c69647761746368207265636f72640a840e24417156d227da8ade33dd69d68bff9e77deb6e123e683e610ec08f2c142
  f0038336035681c090831c0032a39ea91c401a6eac3a1c4076f130041e40c2ec39766406a104610ab815c74ae76a1a40
  420f00c0cce31e0080dd39766406831c0032a39ea91c00d85eac3a1c0034e230041e0080dd39766406e0a204af2ead42
  9ea9c0abc1700f8242479beac1cce31a40420fc0b6e11a40420f1e40c2ec3976640600c10ba5c142f0031a40420f1e40
  c2ec3976640600008242479beac1cce31a40420fc0b6e11a8096986000c032a3456669727374832f279ea9ebd9a10242
  479beac1cce31a40420fc0b6e16061446d617073847937a645cd7ba9fd6040e0401bb0ab8a
  """

test "a record from an earlier version means what it did, and is written back just as it was" {
  (hex, outcome) = each<(Str, Outcome)>(
    (while_stopping, :stopped(Rule { trigger: :awake(1s), action: :stop })),
    (after_failing, :ended(:exited(3))),
  )

  saved = codec.from_hex(hex.replace("\n", "")) else panic("it's hex")
  found = decode(saved) else panic("it's a record")
  expect found.supervisor.final_outcome() == outcome and found.encode() == saved
}
