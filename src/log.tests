import sim

const room_made = tasks.Notify.new()

shared port Socket = FakeSocket { accept, make_room, has_room, text }

// Like a TCP socket, it takes as much of a line as it has room for.
type FakeSocket { room: Size = 0, taken: List<u8> = [] }

fn FakeSocket.accept(edit self, bytes: [u8]) -> Int {
  count = min(bytes.size, @room)
  @room -= count
  @taken.extend(bytes[..count])
  count
}

fn FakeSocket.make_room(edit self, bytes: Size) {
  @room += bytes
  room_made.wake_all()
}

fn FakeSocket.has_room(self) -> Bool { @room > 0 }
fn FakeSocket.text(self) -> Text { @taken.utf8_lossy() }

data FakeStream {}

FakeStream is ErrorStream {
  fn write_some(self, bytes: [u8]) -> Int { Socket.accept(bytes) }

  fn wait_for_room(self) -> ErrorStream.wait_for_room {
    if room_made.wait_until(() => Socket.has_room()) { :ready } else { :canceled }
  }
}

with Socket = FakeSocket {},
  ErrorStream = FakeStream {},
  Backlog = Lines.new(20),
  Log = QueuedLog {}

test "a log that keeps up gets each line at once, escaped as usual" {
  Socket.make_room(1000)
  name = "two\nlines"
  Log.line("first")
  Log.line("then {name}")
  expect Socket.text() == "first\nthen \"two\\x0alines\"\n"
}

test "once there's room again, the lines that were kept come, and one says how many weren't" {
  tasks.cancel_when(() => {
    for number in 1..=1003 { Log.line("line {number}") }
    _ = tasks.sleep(1m)
    Socket.make_room(1000)
    _ = tasks.sleep(1s)
    expect Socket.text()
      == "line 1\nline 2\nline 3\nflowsup: the log was full, and dropped 1000 lines\n"
  }, keep_writing)
}

test "a stuck log delays the exit by less than a second, and one that keeps up doesn't at all" {
  sim.set_max_delay(0ms)
  room = each(0, 3, 1000)
  Socket.make_room(room)
  started = Clock.monotonic()
  Log.line("first")
  Log.line("second")
  flush()
  finish()
  expect Clock.monotonic() - started == if room == 1000 { 0s } else { 700ms }
}

test "a reader that comes back at the last moment is told what it has missed" {
  sim.set_max_delay(0ms)
  Log.line("first")
  _ = tasks.all(finish, () => {
    _ = tasks.sleep(350ms)
    Socket.make_room(1000)
  })

  expect Socket.text() == "flowsup: the log was full, and dropped 1 line\n"
}

type Step = log_line | make_room(bytes: u8) | give_up_on_backlog

test "however the reader stalls, each line comes whole and in order, or is counted in its place" (
  steps: List<Step>,
) {
  var logged = 0
  for step in steps {
    match step {
      :log_line => for _ in 0..3 {
        logged += 1
        Log.line("line {logged}")
      }
      :make_room(bytes) => Socket.make_room(bytes % 64)
      :give_up_on_backlog => Backlog.drop_waiting()
    }
  }

  Socket.make_room(1 << 20)
  finish()

  var accounted_for = 0
  for line in Socket.text().lines() {
    if line.strip_prefix("flowsup: the log was full, and dropped ") is some(count) {
      accounted_for += count.cut(' ').0.to_int() else panic("{line} has no count")
    } else {
      accounted_for += 1
      expect line == "line {accounted_for}"
    }
  }

  expect accounted_for == logged and (logged == 0 or Socket.text().ends_with("\n"))
}
