// shift_clocks PROGRAM [ARGUMENT...]
//
// Runs a program whose clocks read as they would after a sleep or a correction, since a test can't
// suspend the machine or set its date. The file ./shift has the seconds slept so far, the seconds by
// which the calendar has been set forward and, optionally, extra seconds awake.
//
// The program's children are affected only while they run the program's own file, as the one does
// that Stet starts to track a job's processes.
#include <elf.h>
#include <signal.h>
#include <stdio.h>
#include <sys/ptrace.h>
#include <sys/stat.h>
#include <sys/syscall.h>
#include <sys/wait.h>
#include <time.h>
#include <unistd.h>

enum { cannot_trace = 77, max_threads = 256 };

static long peek(pid_t pid, unsigned long at) { return ptrace(PTRACE_PEEKDATA, pid, at, 0); }

// Without the vDSO, the program has to ask for the time by a system call, which can be traced.
static void hide_vdso(pid_t pid, unsigned long stack) {
  unsigned long at = stack + (peek(pid, stack) + 2) * sizeof(long);  // Skips argc and argv.
  while (peek(pid, at) != 0) at += sizeof(long);                     // Skips the environment.
  for (at += sizeof(long); peek(pid, at) != AT_NULL; at += 2 * sizeof(long)) {
    if (peek(pid, at) == AT_SYSINFO_EHDR) ptrace(PTRACE_POKEDATA, pid, at, (long)AT_IGNORE);
  }
}

static long shift_of(clockid_t clock) {
  long asleep = 0, set_by = 0, awake = 0;
  FILE *file = fopen("shift", "r");
  if (!file) return 0;
  if (fscanf(file, "%ld %ld %ld", &asleep, &set_by, &awake) < 2) _exit(1);
  fclose(file);
  if (clock == CLOCK_MONOTONIC || clock == CLOCK_MONOTONIC_COARSE) return awake;
  if (clock == CLOCK_BOOTTIME) return awake + asleep;
  if (clock == CLOCK_REALTIME || clock == CLOCK_REALTIME_COARSE) return awake + asleep + set_by;
  return 0;
}

static int is_running(pid_t pid, const char *program) {
  char path[64];
  struct stat running, wanted;
  snprintf(path, sizeof path, "/proc/%d/exe", pid);
  return stat(path, &running) == 0 && stat(program, &wanted) == 0
    && running.st_dev == wanted.st_dev && running.st_ino == wanted.st_ino;
}

// Returns where the thread's latest system call is kept.
static struct __ptrace_syscall_info *call_of(pid_t pid) {
  static pid_t pids[max_threads];
  static struct __ptrace_syscall_info calls[max_threads];
  for (int at = 0; at < max_threads; at++) {
    if (pids[at] == 0) pids[at] = pid;
    if (pids[at] == pid) return &calls[at];
  }
  _exit(1);
}

int main(int argc, char **argv) {
  if (argc < 2) return 1;
  pid_t first = fork();
  if (first == 0) {
    if (ptrace(PTRACE_TRACEME, 0, 0, 0) != 0) _exit(cannot_trace);
    execv(argv[1], argv + 1);
    _exit(1);
  }

  int status;
  struct __ptrace_syscall_info now;
  if (waitpid(first, &status, 0) < 0) return 1;
  if (WIFEXITED(status)) return WEXITSTATUS(status);
  long follow = PTRACE_O_TRACECLONE | PTRACE_O_TRACEFORK | PTRACE_O_TRACEVFORK | PTRACE_O_TRACEEXEC;
  ptrace(PTRACE_SETOPTIONS, first, 0, follow | PTRACE_O_TRACESYSGOOD | PTRACE_O_EXITKILL);
  if (ptrace(PTRACE_GET_SYSCALL_INFO, first, sizeof now, &now) < 0) return cannot_trace;
  hide_vdso(first, now.stack_pointer);
  ptrace(PTRACE_SYSCALL, first, 0, 0);

  for (;;) {
    pid_t pid = waitpid(-1, &status, __WALL);
    if (pid < 0) return 1;
    if (pid == first && WIFEXITED(status)) return WEXITSTATUS(status);
    if (pid == first && WIFSIGNALED(status)) return 128 + WTERMSIG(status);
    if (!WIFSTOPPED(status)) continue;

    long event = status >> 16, pending_signal = 0;
    struct __ptrace_syscall_info *call = call_of(pid);
    ptrace(PTRACE_GET_SYSCALL_INFO, pid, sizeof now, &now);
    if (event == PTRACE_EVENT_EXEC && !is_running(pid, argv[1])) {
      ptrace(PTRACE_DETACH, pid, 0, 0);
      continue;
    } else if (event == PTRACE_EVENT_EXEC) {
      hide_vdso(pid, now.stack_pointer);
    } else if (WSTOPSIG(status) != (SIGTRAP | 0x80)) {
      // Tracing itself stops each new thread with SIGSTOP.
      if (event == 0 && WSTOPSIG(status) != SIGSTOP) pending_signal = WSTOPSIG(status);
    } else if (now.op == PTRACE_SYSCALL_INFO_ENTRY) {
      *call = now;
    } else if (call->entry.nr == SYS_clock_gettime && now.exit.rval == 0) {
      unsigned long seconds = call->entry.args[1];
      ptrace(PTRACE_POKEDATA, pid, seconds, peek(pid, seconds) + shift_of(call->entry.args[0]));
    }

    ptrace(PTRACE_SYSCALL, pid, 0, pending_signal);
  }
}
