// Keeps a run's record in a file, which one lidwatch at a time may use.
//
// The lock is on the file itself, so it holds under any name, and not for a copy. A save puts a new
// file in the old one's place, so it locks the new one first, which `io.save` can't do.
import file_details
import io
import system
import unix
import ./record { Record }
import ./terms { Difference, Terms }

pub type Reason = not_a_record | in_use | is_the_report | other_terms(Difference)

fn Reason.words(self) -> LogLine {
  match self {
    :not_a_record => "it isn't a whole record of a run"
    :in_use => "it's in use by another lidwatch"
    :is_the_report => "it's also the report's file"
    :other_terms(difference) => "its run has {difference.words}"
  }
}

pub data Refusal { path: Path, reason: Reason }

Refusal is Shown {
  fn text(self) -> LogLine { "can't use {@path} for --resume: {@reason.words()}" }
}

pub locked port RecordLock = Holder { hold, is_holding }

// The file stays locked for as long as it's open.
pub type Holder { held: (io.File, io.Stat)? = none }

pub fn Holder.new() -> Holder { Holder {} }

fn Holder.hold(edit self, take file: io.File, identity: io.Stat) { @held = (file, identity) }

fn Holder.is_holding(self, found: io.Stat?) -> Bool {
  @held is some((_, identity)) and found is some(there) and there.is_same_file(identity)
}

// Locks the file and returns its record, or none if there's no file. It changes nothing.
pub fn load(path: Path, given: Terms, report_path: Path?) -> Record? {
  claim if succeeds and result is some(found) { found.terms.difference_from(given) is none }

  if report_path is some(report) and is_one_file(path, report) {
    fail Refusal { path, reason: :is_the_report }
  }

  loop {
    if (try io.stat(path)).kind is not :file { fail Refusal { path, reason: :not_a_record } }
    file = io.open_to_write(path, create: false, durable: false)
    file.lock(0s) catch io.Error { reason: :busy, .. } { fail Refusal { path, reason: :in_use } }

    // Another lidwatch may have saved since the file was opened, and so let go of it.
    identity = file.stat()
    if not (io.stat(path) is some(there) and there.is_same_file(identity)) { continue }

    found = read_record(file) else fail Refusal { path, reason: :not_a_record }
    if found.terms.difference_from(given) is some(difference) {
      fail Refusal { path, reason: :other_terms(difference) }
    }

    RecordLock.hold(file, identity)
    return found
  }
}

// The file needn't be there yet.
fn is_one_file(path: Path, other_path: Path) -> Bool {
  if io.stat(path) is not none { return io.is_same_file(path, other_path) }
  (target, other) = (file_details.resolve_link(path), file_details.resolve_link(other_path))
  io.is_within(target, other) and io.is_within(other, target)
}

fn read_record(file: io.File) -> Record? {
  // A file that was named by mistake may be huge.
  if try file.read_exact(0, record.heading.size) != record.heading.bytes { return none }
  record.decode(file.read_all())
}

// After a power cut the file has the old contents or the new. It only replaces the file that this
// lidwatch holds, and fails with `exists` or `busy` if another has the name, or is about to.
pub fn save(path: Path, contents: [u8]) {
  target = file_details.resolve_link(path)
  if target.display().ends_with("/") { fail io.error(path, :is_folder) }
  name = target.name() else fail io.error(path, :is_folder)
  folder = match FileInfo.open_parent(target, :manage) {
    :ok(handle) => handle
    :failed(cause) => fail io.error(path, cause)
  }

  overwrite: system.Overwrite = if RecordLock.is_holding(io.stat(target)) {
    :writable
  } else {
    :nothing
  }

  draft = match Disk.draft(folder, name.bytes, overwrite, none) {
    :ok(handle) => io.File.of(handle, path.display())
    :failed(cause) => fail io.error(path, cause)
  }

  identity = publish(draft, contents) catch e {
    _ = Disk.unlink(draft.handle)  // If this fails, the next save removes it.
    fail e
  }

  RecordLock.hold(draft, identity)
  io.sync_parent(target)
}

fn publish(draft: io.File, contents: [u8]) -> io.Stat {
  draft.lock(0s)
  draft.add(contents)
  draft.sync()
  identity = draft.stat()
  match Disk.publish(draft.handle, even_if_canceled: true, stays_open: true) {
    :done => identity
    :failed(cause) => fail draft.error(cause)
    else => fail draft.error(:other)
  }
}
