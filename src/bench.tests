// These tests play a script against a fake /proc, in which process 40 has the threads 40 and 41.
import exec { FakeExec, FakeStreams, Scripts }
import system { FakeDisk }
import ./script

with Exec, Scripts = FakeExec.new(), Net = FakeStreams.new()
with Fs, Disk, FileInfo, FileControl = disk_with_process()

fn disk_with_process() -> FakeDisk {
  var disk = FakeDisk.new()
  for (tid, name) in [(40, "log"), (41, "steer")] {
    disk.write_file(
      "/proc/40/task/{tid}/stat",
      "{tid} ({name}) S 1 1 1 0 -1 0 100 0 0 0 0 0 0 0 20 0 2 0 77 4096 1\n",
    )
    disk.write_file(
      "/proc/40/task/{tid}/smaps",
      "1000-2000 rw-p 0 00:00 0\nRss: 4 kB\nVmFlags: lo\n",
    )
  }

  disk
}

// Semicolons separate the lines of `steps`, which begin on line 3.
fn plan_of(steps: Str) -> Script {
  script.parse("critical steer;warmup;{steps}".replace(";", "\n"))
}

// Linux may do this when another thread exits during the listing.
test "a listing that skips a critical thread doesn't change the verdict" {
  for _ in 0..each(0..4) { Fs.list.answer_next(:ok(["40", "41"])) }
  Fs.list.answer_next(:ok(["40"]))
  expect run(plan_of("maneuver m;wait 50ms"), Rig.new([]), 40, 10ms).verdict() == :passed
}
