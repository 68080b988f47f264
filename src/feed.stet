// Writes the script's `send` lines to the program's input, as fast as the program makes room for
// them, and knows what became of each.
//
// std/children could queue them instead, but it doesn't say which have been written, and it kills a
// child at once if its queue isn't empty.
import net

// What one `send` step writes. `line` is the step's own line in the script.
type Order { line: Size, bytes: List<u8> }

pub type Feed {
  input: net.ConnId?,  // none if it's closed, or the checker didn't start the program
  // The orders that haven't been wholly written, and how much of the first one has.
  backlog: Deque<Order> = Deque(),
  written: Size = 0,
  latest_line: Size? = none,
}

// The orders that haven't been wholly written, of which the first is on this line of the script.
pub data Unwritten { first_line: Size, count: Size }

pub fn Feed.new(input: net.ConnId?) -> Feed { Feed { input } }

pub fn Feed.add(edit self, line: Size, text: Str) {
  @backlog.push_back(Order { line, bytes: concat([text, "\n"]) })
  @latest_line = line
}

// Nothing is written after this.
pub fn Feed.close(edit self) { @input = none }

// The line of the latest `send`, once the input is closed and so it can't be relied on.
pub fn Feed.failed_line(self) -> Size? {
  if @input is none { @latest_line } else { none }
}

pub fn Feed.unwritten(self) -> Unwritten? {
  claim (result is none) == (@backlog.size == 0)

  first = try @backlog.first()
  Unwritten { first_line: first.line, count: @backlog.size }
}

// Writes as much as there's room for. A pipe takes a short line whole or not at all, so writing
// them one at a time doesn't leave the program with half of one.
pub fn Feed.flush(edit self) {
  input = @input else return
  while @backlog.first() is some(order) {
    :sent(count) = Net.write_some(input, order.bytes[@written..]) else {
      @close()
      return
    }

    @written += count
    if @written < order.bytes.size { return }
    _ = @backlog.pop_front()
    @written = 0
  }
}

pub fn Feed.needs_room(self) -> Bool { @input is not none and not @backlog.is_empty() }

pub fn Feed.wait_for_room(self) {
  if @input is some(input) { _ = Net.wait_for_any([], [input]) }
}
