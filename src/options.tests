import system { FakeEnv }
import ./terms { Difference }

with Env = FakeEnv { vars: Map(), arguments: [] }

fn terms_of(arguments: Str) -> Terms {
  Env.arguments = arguments.words().map(word => copy word)
  cli.read<Options>("lidwatch").terms()
}

test "the job, the limits and the sleep rules are compared by meaning, and nothing else is" {
  given = "--awake 90m --awake 1h=refresh --calendar 06:00 --after-sleep 2h=restart maps north"
  (part, changed, difference) = each<(Str, Str, Difference?)>(
    ("--awake 90m --awake 1h=refresh", "--awake 60m=refresh --awake 1.5h=stop", none),
    ("06:00", "06:00:00=stop", none),
    ("maps", "--grace 1m --retry 2 --refresh-signal usr1 --report log maps", none),
    ("maps", "./maps", :job),
    ("north", "south", :job),
    ("north", "north north", :job),
    ("--awake 90m", "", :rules),
    ("--awake 90m", "--awake 91m", :rules),
    ("--awake 90m", "--elapsed 90m", :rules),
    ("--awake 90m", "--awake 90m --awake 90m", :rules),
    ("=refresh", "=restart", :rules),
    ("06:00", "06:01", :rules),
    ("06:00", "06:00=refresh", :rules),
    ("2h=restart", "3h=restart", :rules),
  )
  expect terms_of(given.replace(part, changed)).difference_from(terms_of(given)) == difference
}
