// What scripts need to run the built server and talk to it. The program's path is in PROGRAM, and a
// free port in PORT.
import exec
import net
import settings
import tasks

pub fn with_server<E>(turn_seconds: Int, act: fn(net.Port) fails E) {
  program = Env.get("PROGRAM") else panic("PROGRAM isn't set")
  port = settings.port("PORT") else panic("PORT isn't set")
  command =
    exec.any_program(program, ["--listen", "127.0.0.1:{port}", "--turn-seconds", "{turn_seconds}"])
  :started(server) = exec.start(command, exec.Start { output: :pipe, error: :inherit })
    else panic("the server didn't start")
  if Exec.stream(server, :output)?.next() is none { panic("the server didn't start") }

  _ = tasks.limit_waits(50s, () => act(port))
  if exec.stop(server, :term, 10s) is not :exited(0) { panic("the server didn't stop cleanly") }
}

// A connection that's read a line at a time, since messages may run together.
pub data Client { socket: net.Conn, lines: Deque<Text> = Deque(), partial: Text = "" }

pub fn connect(port: net.Port) -> Client { Client { socket: net.connect("127.0.0.1", port) } }

pub fn Client.send(self, text: Str) { @socket.add(text.bytes) }

pub fn Client.next_line(edit self) -> Text {
  loop {
    if @lines.pop_front() is some(line) { return line }
    text = @partial + (@socket.next() else panic("the server hung up")).utf8_lossy()
    for line in text.split('\n') { @lines.push_back(line) }
    @partial = @lines.pop_back() else panic("a split has a last part")
  }
}

// Returns the lines up to the first that has one of these endings, with no line break after that.
pub fn Client.read_until(edit self, endings: [Str]) -> Text {
  var seen = @next_line()
  while not endings.any(ending => seen.ends_with(ending)) { seen.add("\n{@next_line()}") }
  seen
}
