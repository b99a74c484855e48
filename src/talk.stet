// Handles one connection: it reads each request, and sends the reply.
import net
import server/listener
import ./reply { Reply }
import ./state { database }

const max_line_size = 2_048

pub const options: listener.Options = listener.Options { shutdown_timeout: 4s }

pub fn handle_connection(edit connection: listener.Connection) {
  loop {
    connection.mark_idle()  // A shutdown doesn't wait for a connection that is between requests.
    if connection.read_line(max_line_size) != "RULES" { return connection.send("ERR syntax\n") }
    send(edit connection, reply.rules(database.state().rulebook()))
  }
}

fn send(edit connection: listener.Connection, answer: Reply) {
  var text = ""
  for line in answer.lines { text.add("{line}\n") }
  text.add("OK {answer.summary}\n")
  connection.send(text)
}

pub fn send_goodbye(socket: net.Conn, reason: listener.EndReason) {
  why = match reason {
    :full => "the server is full"
    :draining => "the server is shutting down"
    :idle => "timed out"
    :too_long => "the line is too long"
    :stopped(_) | :closed | :aborted => return
  }

  _ = Net.write(socket, "BYE {why}\n")
}
