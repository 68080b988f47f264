// Passes output on to standard error without waiting for its reader. A wait would stop the samples,
// and leaving the output in its pipe would stop the program that's being tested.
import exec
import net

// A reader that's further behind than this misses what's printed meanwhile.
const max_backlog_bytes = 16 << 20

pub type Relay {
  stream: net.ConnId?,  // none if it couldn't be opened, and then writes have to wait
  // The backlog is the part of the buffer that hasn't been written.
  buffer: List<u8> = [],
  written: Size = 0,
  left_out: Size = 0,
} where written <= buffer.size

pub fn Relay.new() -> Relay {
  Relay { stream: if Exec.standard_stream(:error) is :ok(stream) { stream } else { none } }
}

pub fn Relay.add(edit self, bytes: [u8]) {
  if @buffer.size - @written + bytes.size > max_backlog_bytes {
    @left_out += bytes.size
  } else {
    @buffer.extend(bytes)
  }
}

// Writes as much as the reader has room for.
pub fn Relay.flush(edit self) {
  if @written == @buffer.size { return }
  @written += @write_some(@buffer[@written..])

  // Moving a long backlog after each write would take time from the samples.
  if @written > @buffer.size / 2 {
    done = replace(edit @written, 0)
    @buffer.remove_range(0, done)
  }
}

// Returns how many of the bytes are done with, which is all of them if writing fails.
fn Relay.write_some(self, bytes: [u8]) -> Int {
  stream = @stream else {
    _ = Stderr.write(bytes)
    return bytes.size
  }

  if Net.write_some(stream, bytes) is :sent(count) { count } else { bytes.size }
}

// Waits for the reader to take the rest, unless the checker is interrupted.
pub fn Relay.finish(edit self) {
  if @left_out > 0 {
    @buffer.extend(
      "\nnofaults: {@left_out} bytes of output were left out, since they weren't read in time\n"
    )
  }

  @flush()
  if @stream is some(stream) and @written < @buffer.size {
    _ = Net.write(stream, @buffer[@written..])
    @written = @buffer.size
  }
}
