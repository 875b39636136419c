import exec { FakeExec, Scripts }
import system { FakeLog }

with Exec, Scripts = FakeExec.new(), Log = FakeLog.new()

// Everything that the stream has accepted so far.
fn received() -> Text {
  var bytes = List<u8>()
  for call in Net.write_some.calls {
    if call.result is some(:sent(count)) { bytes.extend(call.args.bytes[..count]) }
  }

  bytes.utf8_lossy()
}

type Room = Int where 0 <= it <= 20

test "lines arrive whole and in order, however little is taken at a time" (rooms: List<Room>) {
  :ok(_reader, writer) = Exec.pipe() else panic("a fake pipe opens")
  var unsent = Unsent { stream: writer.id() }, expected = ""
  for number, room in rooms {
    line = "line {number}"
    expected.add("{line}\n")
    Net.write_some.answer_next(:sent(min(room, expected.size - received().size)))
    expect unsent.add(line)
    expect received() + unsent.bytes[unsent.sent..].utf8_lossy() == expected
    expect (unsent.blocked_stream() is none) == (received() == expected)
  }
}

test "nothing is kept for a reader that has quit" {
  :ok(_reader, writer) = Exec.pipe() else panic("a fake pipe opens")
  var unsent = Unsent { stream: writer.id() }
  Net.write_some.answer_next(:closed)
  expect unsent.add("lost")
  expect unsent.bytes.is_empty()
}

test "if standard error can't be opened again, it's written in the ordinary way" {
  Exec.standard_stream.answer_next(:failed(:too_many))
  with Backlog = Unsent.for_standard_error(), Log = ToBacklog {} {
    send_during(() => Log.record(system.LogRecord.new("hello")))
  }

  expect Log.lines == ["hello"]
}
