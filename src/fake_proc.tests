// Builds the files of a fake /proc, whose one process has the id 40.
import system { FakeDisk }
import ./procfs { Lock, Region }
import ./samples { region }

pub data File { path: Text, contents: List<u8> }

pub fn file(tid: Int, name: Str, contents: [u8]) -> File {
  File { path: "/proc/40/task/{tid}/{name}", contents }
}

// What a fake kernel shows of a thread. `pending` has a bit for each signal that it has yet to
// take.
pub data FakeThread {
  tid: Int,
  name: List<u8>,
  state: Text = "S",
  flags: Int = 0,
  minor: Int = 100,
  major: Int = 0,
  thread_count: Int = 2,
  pending: Int = 0,
}

pub fn FakeThread.new(tid: Int, name: [u8], state: Str = "S") -> FakeThread {
  FakeThread { tid, name, state }
}

pub fn FakeThread.stat(self) -> File {
  file(@tid, "stat", concat([
    "{@tid} (",
    @name,
    ") {@state} 1 1 1 0 -1 {@flags} {@minor} 0 {@major} 0 0 0 0 0 20 0 {@thread_count} 0 77 ",
    "4096 1 0 0 0 0 0 0 {@pending} 0 0 0\n",
  ]))
}

// The status and the schedstat of a thread that's asleep.
pub fn usage(tid: Int, nanoseconds: Int, sleeps: Int, preemptions: Int = 0) -> List<File> {
  switches = "voluntary_ctxt_switches:\t{sleeps}\nnonvoluntary_ctxt_switches:\t{preemptions}\n"
  [
    file(tid, "status", "State:\tS (sleeping)\n{switches}"),
    file(tid, "schedstat", "{nanoseconds} 300 {sleeps + preemptions}\n"),
  ]
}

table vm_flags(lock: Lock) -> Str {
  :locked   => "rd wr lo"
  :on_touch => "rd wr lo lf"
  :unlocked => "rd wr"
  :exempt   => "rd wr io"
}

pub fn smaps(tid: Int, regions: [Region]) -> File {
  entries = regions.map(mapped => {
    "{mapped.start.hex(1)}-{mapped.end.hex(1)} {mapped.access} 0 00:00 0 {mapped.name}\n"
      + "Rss: {mapped.resident_kib} kB\nVmFlags: {vm_flags(mapped.lock)}\n"
  })

  file(tid, "smaps", entries.join(""))
}

pub fn heap(lock: Lock = :locked) -> Region {
  Region { ..region(1, 2, lock), name: "[heap]", resident_kib: 4 }
}

// The smaps of both of the usual threads.
pub fn memory(regions: [Region]) -> List<File> { [smaps(40, regions), smaps(41, regions)] }

// The usual process has a logger as its main thread, a steering thread, and a locked heap.
pub fn process() -> List<File> {
  [FakeThread(40, "log").stat(), FakeThread(41, "steer").stat()] + memory([heap()])
}

// `put` writes to the calling test's own FakeDisk. A scene has another kind of disk.
with Fs, Disk, FileInfo, FileControl = FakeDisk.new()

pub fn put(files: [File]) {
  for written in files { Fs.write_file(written.path, written.contents) }
}

pub fn disk_with_process() -> FakeDisk {
  var disk = FakeDisk.new()
  for written in process() { disk.write_file(written.path, written.contents) }
  disk
}
