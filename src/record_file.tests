import sim
import system { Disks, FakeDisk }
import ./laptop { morning }
import ./supervisor { Supervisor }

with Fs, Disk, Disks, FileInfo, FileControl = FakeDisk.new(), RecordLock = Holder.new()

fn maps() -> Terms { Terms { command: ["maps"], rules: [], calendar: [] } }

fn saved_in(boot: Str) -> List<u8> {
  Record { terms: maps(), boot, supervisor: Supervisor.new(morning(), [], 10s) }.encode()
}

// Returns the record's boot as another lidwatch would read it, or why that one is refused.
fn seen_by_another(path: Path, report: Path? = none) -> Text {
  with RecordLock = Holder.new() {
    found = load(path, maps(), report) catch Refusal(refusal) { return "{refusal.reason}" }
    found?.boot else "missing"
  }
}

test "the file is in use from its first save on, under any name, but a copy isn't" {
  file_details.make_symlink("run", "link")
  expect seen_by_another("run") == "missing"
  for boot in ["first", "second"] {
    save(each<Path>("run", "link"), saved_in(boot))
    io.copy_file("run", "copy")
    expect seen_by_another("run") == "in_use" and seen_by_another("link") == "in_use"
    expect seen_by_another("copy") == boot
  }
}

test "it's in use once it has been loaded, after its last holder has gone" {
  with RecordLock = Holder.new() { save("run", saved_in("first")) }
  expect load("run", maps(), none)?.boot == "first"
  expect seen_by_another("run") == "in_use"
}

test "a save makes a removed file again, and leaves alone one that has taken its place" {
  save("run", saved_in("first"))
  io.remove("run")
  save("run", saved_in("second"))
  io.save("run", "north pasture")
  expect save("run", saved_in("third")) fails io.Error { reason: :exists, .. }
  expect io.read_text("run") == "north pasture" and io.list_names(".") == ["run"]
}

test "the report's file is refused under any name, whether or not it's there yet" {
  io.make_folders("card")
  file_details.make_symlink("run", "link")
  if each(false, true) { io.save("run", saved_in("first")) }
  other = each<Path>("run", "./run", "card/../run", "link")
  expect seen_by_another("run", other) == "is_the_report"
  expect seen_by_another(other, "run") == "is_the_report"
}

test "an empty file, a folder or a device isn't a record" {
  io.save("empty", "")
  io.make_folders("card")
  expect seen_by_another(each<Path>("empty", "card", "/dev/null")) == "not_a_record"
}

test "a power cut at any point of a save leaves the old record or the new" {
  save("run", saved_in("first"))
  Fs.power_loss_after = each(0..12)
  is_saved = {
    save("run", saved_in("second"))
    true
  } catch _ {
    false
  }

  Disk.restart(each(0..9))
  found = seen_by_another("run")
  expect found == "second" or (found == "first" and not is_saved)
}

test "whichever step of a save fails, the file stays whole and locked, and can be saved again" {
  save("run", saved_in("first"))
  Fs.failing_calls = [each(0..30)]
  save("run", saved_in("second")) catch _ {}
  Fs.failing_calls = []
  expect record.decode(io.read("run")) is not none and seen_by_another("run") == "in_use"
  save("run", saved_in("third"))
  expect io.read("run") == saved_in("third") and io.list_names(".") == ["run"]
}

test "a name that ends in a slash makes no file" {
  expect save("run/", saved_in("first")) fails io.Error { reason: :is_folder, .. }
  expect io.list_names(".").is_empty()
}
