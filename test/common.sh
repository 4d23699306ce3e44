# Shared by the scripts, which set $launcher if lidwatch is to be started through another program.

# Runs lidwatch, saves what it prints in the files out and err, and checks its exit code.
expect_exit() {
  expected_code=$1
  shift
  code=0
  ${launcher:-} "$PROGRAM" "$@" > out 2> err || code=$?
  if [ "$code" != "$expected_code" ]; then
    echo "$*: expected exit code $expected_code, but got $code: $(cat err)"
    exit 1
  fi
}

expect_text() {
  grep -qF -- "$2" "$1" || { echo "expected '$2' in $1, but got: $(cat "$1")"; exit 1; }
}

expect_no_text() { if grep -F -- "$2" "$1"; then exit 1; fi; }

# Checks the whole of the job's output, which is given with \n between its lines.
expect_output() {
  [ "$(cat out)" = "$(printf "$1")" ] || { echo "expected '$1', but got: $(cat out)"; exit 1; }
}

# Starts lidwatch in the background, with what it prints going to out and err. Its ID is $lidwatch.
start_lidwatch() {
  "$PROGRAM" "$@" > out 2> err &
  lidwatch=$!
}

# wait_until COMMAND [SECONDS]: fails if the command hasn't succeeded by then, or within 20s.
wait_until() {
  timeout "${2:-20}" sh -c "until $1; do sleep 0.05; done" && return
  echo "gave up waiting until $1"
  [ -z "${lidwatch:-}" ] || kill "$lidwatch"
  exit 1
}

wait_for_file() { wait_until "[ -e $1 ]"; }

# expect_end CODE [SIGNAL...]: sends $lidwatch those signals, and checks the code that it ends with.
expect_end() {
  expected_code=$1
  shift
  for signal in "$@"; do kill -s "$signal" "$lidwatch"; done
  code=0
  wait "$lidwatch" || code=$?
  lidwatch=
  [ "$code" = "$expected_code" ] || { echo "expected code $expected_code, but got $code"; exit 1; }
}

skip() { echo "$1" > "$SKIP_FILE"; exit 0; }

# Has expect_exit start lidwatch through shift_clocks, or skips the script if that can't be done.
use_shifted_clocks() {
  command -v cc > /dev/null || skip "there's no C compiler for shift_clocks.c"
  cc -o shift_clocks "$(dirname "$0")/shift_clocks.c"
  ./shift_clocks /bin/true || skip "this machine doesn't allow ptrace"
  launcher=./shift_clocks
}

# Has expect_exit start lidwatch through strace with these options, which make system calls slow or
# fail, or skips the script if that can't be done.
use_strace() {
  strace -o /dev/null /bin/true 2> /dev/null || skip "strace is missing, or isn't allowed"
  launcher="strace -f -o /dev/null $*"
}

# Starts a check in the background, in a new folder below this one.
beside() {
  (cd "$(mktemp -d case.XXXXXX)"; echo "$*" > what; "$@"; rm what) &
  checks="${checks:-} $!"
}

# Waits for those checks, and lists any that failed.
expect_all_to_pass() {
  for check in $checks; do wait "$check" || true; done
  checks=
  if cat case.*/what 2> /dev/null; then echo "those cases failed"; exit 1; fi
}
