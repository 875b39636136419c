// Writes the log without waiting for its reader. A plain write to a full pipe or a paused terminal
// stops the whole program, so no deadline would be enforced and no simulator would be read.
import exec
import net
import system
import tasks

// One simulator that floods an unread log mustn't use up the memory that every trial depends on.
const max_unsent_bytes = 16 << 20

// After Ctrl-C, how long the reader gets to take the rest of the log.
const interrupted_wait = 5s

const fell_behind = tasks.Notify.new()

pub shared port Backlog = Unsent { add, has_room, send_some, blocked_stream }

// What the reader hasn't taken yet is `bytes[sent..]`.
pub type Unsent { stream: net.ConnId?, bytes: List<u8> = [], sent: Size = 0 }
  where sent <= bytes.size

pub fn Unsent.for_standard_error() -> Unsent {
  Unsent { stream: if Exec.standard_stream(:error) is :ok(stream) { stream } else { none } }
}

fn Unsent.size(self) -> Size { @bytes.size - @sent }

// Ask this before logging a simulator's own lines, of which there may be no end.
fn Unsent.has_room(self) -> Bool { @size() < max_unsent_bytes }

fn Unsent.blocked_stream(self) -> net.ConnId? {
  if @size() > 0 { @stream } else { none }
}

// Returns false if standard error can't be written this way.
fn Unsent.add(edit self, line: Str) -> Bool {
  if @stream is none { return false }
  @bytes.extend(line)
  @bytes.push('\n')
  @send_some()
  if @size() > 0 { fell_behind.wake_all() }
  true
}

fn Unsent.send_some(edit self) {
  stream = @stream else return
  @sent += match Net.write_some(stream, @bytes[@sent..]) {
    :sent(count) => count
    :closed => @size()  // Nobody will ever read it.
    :secured => panic("standard error doesn't use TLS")
  }

  if @sent > @size() { @bytes.remove_range(0, replace(edit @sent, 0)) }
}

pub data ToBacklog {}

pub ToBacklog is Log {
  forward is_enabled

  fn line(self, line: LogLine) {
    if not Backlog.add(line) { Log.line(line) }
  }

  fn record(self, record: system.LogRecord) { @line(record.text()) }
}

// Sends the backlog while `work` runs. It returns once the reader has all of it, so that the report
// can't land in the middle of a line when the two share a pipe.
pub fn send_during<R: Owned>(work: fn() -> R) -> R {
  answer = tasks.cancel_when(work, () => {
    while send_all() {
      if not fell_behind.wait_until(forever, () => Backlog.blocked_stream() is not none) { break }
    }
  })

  if not send_all() { _ = tasks.uncanceled(interrupted_wait, send_all) }
  answer
}

// Returns false if it's interrupted.
fn send_all() -> Bool {
  while Backlog.blocked_stream() is some(stream) {
    if Net.wait_for_any([], [stream]) is not :ready(_) { return false }
    Backlog.send_some()
  }

  true
}
