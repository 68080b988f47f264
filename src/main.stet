// nofaults --script FILE run PROGRAM [ARGUMENT...]
// nofaults --script FILE attach PID
//
// Plays a bench script, and reports the page faults that a control program takes after its warmup.
import cli
import exec
import io
import sockets
import system
import tasks
import ./bench
import ./findings { Run }
import ./report
import ./rig { Rig }
import ./script

// Checks that a control program locks its memory, and stops taking page faults once its warmup is
// over. Exits with 0 for a pass, 1 for a failure, 3 if the run was inconclusive, and 2 if it
// couldn't be made or reported.
data Options {
  script: cli.File,           // the critical threads, the warmup and the maneuvers
  interval: Interval = 10ms,  // the pause between two samples
  nearby: Reach = 100ms,      // how near a fault a memory change has to be, to be shown with it
  join: Reach?,               // how near a thread's late faults have to be, to share one entry
  target: Target,
}

type Target =
  | run(program: cli.Setting, arguments: cli.Rest)  // start the control program, and stop it after
  | attach(pid: Pid)                                // watch a process that's already running

Options is cli.Cli {
  script as "-s --script FILE"
  interval as "--interval DURATION"
  nearby as "--nearby DURATION"
  join as "--join DURATION"
  target as "COMMAND"
}

type Pid = Int where it > 0, "has to be above zero"
type Interval = Duration where it > 0s, "has to be above zero"
type Reach = Duration where it >= 0s, "can't be negative"

// The run couldn't be made or reported, so it has no verdict.
data Trouble { message: Text }

// How much of the report is gathered for each write.
const write_bytes = 64 << 10

fn load_script(file: cli.File, interval: Duration) -> script.Script {
  text = io.read_text(file.path()) catch e { fail Trouble { message: e.unquoted() } }
  script.parse(text, interval) catch e {
    place: Text = if e.line is some(line) { "{file.text()}:{line}" } else { file.text() }
    fail Trouble { message: "{place}: {e.problem.message}" }
  }
}

// The checker doesn't hold the input or the output of a process that it didn't start.
fn check_attachable(plan: script.Script, file: cli.File) {
  if plan.steps().first_where(step => step.action is :send(_) | :await(_, _)) is some(step) {
    fail Trouble {
      message: "{file.text()}:{step.line}: this step only works with `run`, and not with `attach`",
    }
  }
}

// Returns the id of the process to watch, and starts it if it isn't already running.
fn find_process(target: Target, edit processes: Rig) -> Int {
  match target {
    :attach(pid) => pid
    :run(program, arguments) => {
      processes.start_program(exec.any_program(program.setting(), arguments.texts())) catch e {
        fail Trouble { message: "can't start {program.text()}: {e.why}" }
      }
    }
  }
}

fn print_report(run: Run, options: Options) {
  var pending = ""
  report.write(run, options.nearby, options.join, piece => {
    pending.add(piece)
    if pending.size >= write_bytes { io.write_stdout(replace(edit pending, "")) }
  })

  io.write_stdout(pending)
}

fn check(options: Options) -> u8 {
  // The report and the exit code are those of the run that was made, with the script that was read.
  claim before bench.run(plan, _, _, _) {
    any load_script returned loaded { loaded == plan }
  }

  claim before report.write(shown, _, _, _) {
    any bench.run returned made { identical(made, shown) }
  }

  claim if succeeds {
    any bench.run returned made {
      result == match made.verdict() {
        :passed => 0
        :failed => 1
        :inconclusive => 3
      }
    }
  }

  plan = load_script(options.script, options.interval)
  if options.target is :attach(_) { check_attachable(plan, options.script) }
  var processes = Rig.new(plan.awaited_texts())
  pid = find_process(options.target, edit processes)
  run = bench.run(plan, processes, pid, options.interval)

  // After a signal, stopping the processes may have used up the time that `as_cleanup` allows.
  tasks.uncanceled(forever, () => print_report(run, options)) catch e {
    fail Trouble { message: "the report is incomplete: {e.unquoted()}" }
  }

  run.verdict().exit_code
}

pub fn main() -> u8 {
  options = cli.read<Options>("nofaults") catch e { return cli.report(e) }

  // No time limit would suit every report and every reader. A second SIGINT still ends the checker.
  (exit_code, received) = sockets.until_signal([:int, :term, :hup], forever, () => {
    check(options) catch e { io.report(2, "nofaults: {system.unquoted_line(e.message)}") }
  })

  if received is some(signal) { Signals.exit_with_signal(signal) }
  exit_code
}
