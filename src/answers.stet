// Finds the lines that a script's `await` steps wait for, in what the program prints.

// Lines are matched as they come, so that none has to be kept.
pub type Answers {
  awaited: List<Text>,  // in the script's order
  // The program has printed `heard` of those texts, and the script has used `taken` of them.
  heard: Size = 0,
  taken: Size = 0,
  line: OpenLine = OpenLine {},
}

pub fn Answers.new(take awaited: List<Text>) -> Answers { Answers { awaited } }

// Takes the next piece of the program's output, which may end anywhere.
pub fn Answers.listen(edit self, bytes: [u8]) {
  var rest = bytes
  while @awaited.get(@heard) is some(text) {
    (piece, after_newline) = rest.cut('\n')
    @line.add(piece, text)
    rest = after_newline else return
    if @line.has_text { @heard += 1 }
    @line = OpenLine {}
  }
}

// Moves on to the next awaited text if this one has been printed, and otherwise returns false.
pub fn Answers.take_next(edit self) -> Bool {
  if @taken == @heard { return false }
  @taken += 1
  true
}

// Drops the answers that haven't been taken, and what there is of the line that's under way.
pub fn Answers.forget(edit self) {
  @heard = @taken
  @line = OpenLine {}
}

// The line that the program is printing. It may never end, so only as much of it is kept as could
// be the start of the awaited text.
type OpenLine { tail: List<u8> = [], has_text: Bool = false }

fn OpenLine.add(edit self, piece: [u8], text: Str) {
  claim @tail.size <= text.size

  @tail.extend(piece)
  if @tail.contains(text) { @has_text = true }
  @tail = copy @tail.last_items(text.size)
}
