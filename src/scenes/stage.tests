// A scene runs the real main on a simulated machine, and plays the kernel by writing its /proc.
// This file has what the scenes share.
import exec
import sim
import tasks
import server/scenarios { CommandResult, HostProcess, main_host, start_command, write_file }
import ../fake_proc { FakeThread, File, process, usage }
import ../main

// The warmup ends at 1 s, and "cruise" gives way to "brake" at 2 s.
pub const course = """
  critical steer
  warmup
    wait 1s
  maneuver cruise
    wait 1s
  maneuver brake
    wait 1s
  """

// One short maneuver, with no warmup.
pub const lap = "critical steer\nwarmup\nmaneuver lap\nwait 100ms\n"

pub fn set_files(files: [File]) {
  for written in files { write_file(written.path, written.contents) }
}

pub fn set_stat(thread: FakeThread) { set_files([thread.stat()]) }

pub fn set_thread(tid: Int, name: Str, minor: Int, state: Str = "S", major: Int = 0) {
  set_stat(FakeThread { ..FakeThread(tid, name, state), minor, major })
}

// Has a thread go through this many cycles since its start, of 1 ms each.
pub fn set_cycles(tid: Int, cycles: Int) { set_files(usage(tid, cycles * 1_000_000, cycles)) }

pub fn remove_thread(tid: Int) {
  main_host()
    .edit_disk(disk => disk.files.retain((path, _) => not path.starts_with("/proc/40/task/{tid}/")))
}

pub fn pass_time(time: Duration) { _ = tasks.sleep(time) }

// The tests place events just before and after a maneuver's ends, so nothing may be late.
pub fn set_stage() {
  sim.set_max_delay(0ms)
  write_file("course", course)
  set_files(process())
}

// Runs a scene on a machine that has the usual process and course.
pub fn with_process(scene: fn()) {
  scenarios.run(main.main, autostart: false, () => {
    set_stage()
    scene()
  })
}

// Runs the checker on the course while `meanwhile` acts, and then waits this long for it to end.
pub fn run_checker(arguments: Str, limit: Duration, meanwhile: fn(HostProcess)) -> CommandResult {
  checker = start_command("--script course {arguments}")
  meanwhile(checker)
  exit_code = checker.wait_for_exit(limit) else panic("the checker didn't end")
  CommandResult { exit_code, stdout: checker.stdout(), stderr: checker.stderr() }
}

// Watches process 40 while `meanwhile` changes it.
pub fn watch(options: Str = "", meanwhile: fn(HostProcess)) -> CommandResult {
  run_checker("attach 40 {options}", 1m, meanwhile)
}

pub fn says(result: CommandResult, exit_code: Int, text: Str) -> Bool {
  result.exit_code == exit_code and result.stdout.contains(text)
}

// Makes the maneuver "brake" a shell command, and returns a fake of it that takes a second.
pub fn brake_by_shell(code: Int) -> exec.Script {
  write_file("course", course.trim_suffix("wait 1s") + "shell ./brake --hard")
  exec.Script { steps: [:stdout("braking\n"), :sleep(1s)], code }
}
