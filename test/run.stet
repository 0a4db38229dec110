// Runs the built server over real sockets. Its path is in PROGRAM, and a free port is in PORT.
import exec
import net
import settings
import server/listener

const max_reply_size = 1 << 30

fn main() {
  program = Env.get("PROGRAM") else panic("PROGRAM isn't set")
  port = settings.port("PORT") else panic("PORT isn't set")
  command = exec.any_program(program, ["--listen", "127.0.0.1:{port}"])
  :started(server) = exec.start(command, exec.Start { output: :pipe, error: :inherit })
    else panic("the server didn't start")
  if Exec.stream(server, :output)?.next() is none { panic("the server didn't start") }

  with_connection(port, connection => {
    connection.send(`{"type":"load","draft":"d","text":"fact income: number"}` + "\n")
    expect_reply(edit connection, `{"type":"loaded","draft":"d"}`)
  })

  if exec.stop(server, :term, 10s) is not :exited(0) { panic("the server didn't stop cleanly") }
}

fn with_connection(port: net.Port, talk: fn(edit listener.Connection) fails listener.EndReason) {
  socket = net.connect("127.0.0.1", port)
  var connection = listener.wrap_outgoing(socket.id(), 60s)
  talk(edit connection)
}

fn expect_reply(edit connection: listener.Connection, part: Str) {
  reply = connection.read_line(max_reply_size).utf8_lossy()
  if not reply.contains(part) { panic("expected {part} in {reply.first_bytes(500)}") }
}
