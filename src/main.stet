// Prints the page faults that each thread of a process has taken.
import cli
import io
import ./procfs

// Prints the page faults that each thread of a process has taken.
data Options { pid: Int }

Options is cli.Cli

fn main() -> u8 {
  Options { pid } = cli.read<Options>("nofaults") catch e { return cli.report(e) }
  for tid in io.list_names("/proc/{pid}/task") {
    thread = procfs.parse_stat(io.read("/proc/{pid}/task/{tid}/stat"))
    Console.print("{thread.name}: {thread.faults.minor} minor, {thread.faults.major} major")
  }

  0
}
