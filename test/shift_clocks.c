// shift_clocks PROGRAM [ARGUMENT...]
//
// Runs a program whose clocks read as they would after a sleep or a correction, since a test can't
// suspend the machine or set its date. The file ./shift has two numbers: the seconds slept so far,
// and the seconds by which the calendar has been set forward. The program's children aren't affected.
#include <elf.h>
#include <signal.h>
#include <stdio.h>
#include <sys/ptrace.h>
#include <sys/syscall.h>
#include <sys/wait.h>
#include <time.h>
#include <unistd.h>

enum { cannot_trace = 77 };

static long peek(pid_t pid, unsigned long at) { return ptrace(PTRACE_PEEKDATA, pid, at, 0); }

// Without the vDSO, the program has to ask for the time by a system call, which can be traced.
static void hide_vdso(pid_t pid, unsigned long stack) {
  unsigned long at = stack + (peek(pid, stack) + 2) * sizeof(long);  // Skips argc and argv.
  while (peek(pid, at) != 0) at += sizeof(long);                     // Skips the environment.
  for (at += sizeof(long); peek(pid, at) != AT_NULL; at += 2 * sizeof(long)) {
    if (peek(pid, at) == AT_SYSINFO_EHDR) ptrace(PTRACE_POKEDATA, pid, at, (long)AT_IGNORE);
  }
}

static long shift_of(clockid_t clock) {
  long asleep = 0, set_by = 0;
  FILE *file = fopen("shift", "r");
  if (!file) return 0;
  if (fscanf(file, "%ld %ld", &asleep, &set_by) != 2) _exit(1);
  fclose(file);
  if (clock == CLOCK_BOOTTIME) return asleep;
  if (clock == CLOCK_REALTIME || clock == CLOCK_REALTIME_COARSE) return asleep + set_by;
  return 0;
}

int main(int argc, char **argv) {
  if (argc < 2) return 1;
  pid_t pid = fork();
  if (pid == 0) {
    if (ptrace(PTRACE_TRACEME, 0, 0, 0) != 0) _exit(cannot_trace);
    execv(argv[1], argv + 1);
    _exit(1);
  }

  int status, pending_signal = 0;
  struct __ptrace_syscall_info now, call = {0};
  if (waitpid(pid, &status, 0) < 0) return 1;
  if (WIFEXITED(status)) return WEXITSTATUS(status);
  ptrace(PTRACE_SETOPTIONS, pid, 0, (long)(PTRACE_O_TRACESYSGOOD | PTRACE_O_EXITKILL));
  if (ptrace(PTRACE_GET_SYSCALL_INFO, pid, sizeof now, &now) < 0) return cannot_trace;
  hide_vdso(pid, now.stack_pointer);

  for (;;) {
    ptrace(PTRACE_SYSCALL, pid, 0, (long)pending_signal);
    if (waitpid(pid, &status, 0) < 0) return 1;
    if (WIFEXITED(status)) return WEXITSTATUS(status);
    if (WIFSIGNALED(status)) return 128 + WTERMSIG(status);
    pending_signal = WSTOPSIG(status) == (SIGTRAP | 0x80) ? 0 : WSTOPSIG(status);
    if (pending_signal) continue;

    ptrace(PTRACE_GET_SYSCALL_INFO, pid, sizeof now, &now);
    if (now.op == PTRACE_SYSCALL_INFO_ENTRY) {
      call = now;
    } else if (call.entry.nr == SYS_clock_gettime && now.exit.rval == 0) {
      unsigned long seconds = call.entry.args[1];
      ptrace(PTRACE_POKEDATA, pid, seconds, peek(pid, seconds) + shift_of(call.entry.args[0]));
    }
  }
}
