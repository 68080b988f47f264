// Writes the script's lines to the program's input, as fast as the program makes room for them.
//
// std/children could queue them instead, but it doesn't say which have been written, and it kills a
// child at once if its queue isn't empty.
import net

pub type Feed {
  input: net.ConnId,
  // The lines that haven't been wholly written, and how much of the first one has.
  backlog: Deque<List<u8>> = Deque(),
  written: Size = 0,
  pub readonly is_closed: Bool = false,
}

pub fn Feed.new(input: net.ConnId) -> Feed { Feed { input } }

pub fn Feed.add(edit self, line: Str) { @backlog.push_back(concat([line, "\n"])) }

pub fn Feed.unwritten_lines(self) -> Size { @backlog.size }

// Writes as much as there's room for. A pipe takes a short line whole or not at all, so writing
// them one at a time doesn't leave the program with half of one.
pub fn Feed.flush(edit self) {
  while @backlog.first() is some(line) {
    :sent(count) = Net.write_some(@input, line[@written..]) else {
      @is_closed = true
      return
    }

    @written += count
    if @written < line.size { return }
    _ = @backlog.pop_front()
    @written = 0
  }
}

pub fn Feed.needs_room(self) -> Bool { not @backlog.is_empty() and not @is_closed }

pub fn Feed.wait_for_room(self) { _ = Net.wait_for_any([], [@input]) }
