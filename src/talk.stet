// Handles one connection. Each line is a request and gets one reply, in order.
import net
import serving
import tasks
import server/listener
import ./protocol { Refusal }
import ./session { Session }

const max_line_size = 1 << 20

// A tool may send this much before it reads any reply.
const max_unread_size = 16 << 20

// While a person types an answer, a tool may have replies unread, or a request partly sent.
const max_pause = 1h

pub const options: listener.Options = listener.Options {
  idle_timeout: max_pause,
  request_read_timeout: max_pause,
  write_timeout: max_pause,
  shutdown_timeout: 4s,
  files_per_connection: 0,
  memory_per_connection: 16 << 20,
  // This has room for a full quota, and for writing the largest explanation beside it.
  limits: tasks.Limits { cpu: :per_slice(10s), memory: 2 << 30 },
}

pub fn handle_connection(edit connection: listener.Connection) {
  var session = Session(), has_accepted = false
  loop {
    connection.mark_idle()  // A shutdown doesn't wait for a connection that is between requests.
    line = connection.read_line(max_line_size)

    // The largest drafts take most of a second, and other connections shouldn't wait for that.
    reply = serving.yielding(() => session.respond(line))
    connection.send_while_reading(serving.yielding(() => protocol.line_of(reply)), max_unread_size)

    // Until a request is accepted, the client may be speaking some other protocol, whose later
    // lines mustn't run as requests.
    match reply {
      :error(refusal) => if refusal.code is :not_json and not has_accepted { return }
      else => has_accepted = true
    }
  }
}

pub fn send_goodbye(socket: net.Conn, reason: listener.EndReason) {
  refusal = match reason {
    :full => Refusal { code: :full, message: "the server has no room for this connection" }
    :too_long => Refusal { code: :too_long, message: "a line may have {max_line_size} bytes" }
    :draining | :idle | :stopped(_) | :closed | :aborted => return
  }

  _ = Net.write(socket, protocol.line_of(:error(refusal)))
}
