// Handles one connection: it reads each request, and sends the reply.
import net
import tasks
import server/auth_throttle
import server/config
import server/listener
import server/slots
import ./footprint
import ./protocol
import ./quota { Quota }
import ./refusal { Refusal }
import ./reply { Reply }
import ./rows { BadRow }
import ./session { Session }
import ./turn { Turn }

const max_line_size = 2_048
const max_rows = 20_000
const piece_size = 64 << 10
const login_timeout = 60s

// Bytes of requests that may wait behind an unread reply, with the committee's turn and without it.
const max_read_ahead = 64_000_000
const short_read_ahead = 4_000_000

// A short request can make a session hold a whole report, and all committees share the memory.
const sessions_per_committee = slots.Limit { name: "sessions", max_per_key: 8 }

pub const options: listener.Options = listener.Options {
  idle_timeout: 30m,  // A treasurer may need a while to look into a warning.
  read_timeout: 5m,
  write_timeout: 5m,  // A client may still be sending a long session over a slow link.
  shutdown_timeout: 4s,
}

pub fn handle_connection(
  edit connection: listener.Connection,
  tokens: config.Tokens,
  quota: Quota,
) {
  // A session is always that of the committee whose token was accepted on this connection.
  claim before Session.new(name, _) {
    last auth_throttle.verify_token_text returned :valid(owner) and owner == name
  }

  // It never waits for a client to read without reading too, or each could wait for the other.
  claim never uses listener.Connection.send except [listener.Connection.send_while_reading]

  committee = log_in(edit connection, tokens) else return
  served =
    slots.try_run(sessions_per_committee, committee, () => serve(edit connection, committee, quota))
  if served is none {
    dismiss(edit connection, "the committee has too many sessions open")
  }
}

fn serve(edit connection: listener.Connection, committee: Str, quota: Quota) {
  var session = Session(committee, quota), reading_ahead = Turn(committee, :reading_ahead)
  send(edit connection, edit reading_ahead, "OK {committee}\n")
  loop {
    session.release_room()

    // The buffer doesn't shrink until all of the requests in it have been read.
    if not connection.buffered().has('\n') { reading_ahead.let_go() }

    connection.mark_idle()  // A shutdown doesn't wait for a connection that is between requests.
    {
      request = read_request(edit connection, edit session)
      is_last = request is :quit
      send_reply(edit connection, edit reading_ahead, session.respond(request))
      if is_last { return }
    } catch e {
      send(edit connection, edit reading_ahead, match e {
        Refusal(why) => "ERR {why.name} {why.message}\n"
        BadRow(row) => "ERR {row.why.name} row {row.number}: {row.why.message}\n"
        listener.EndReason(reason) => fail reason
      })
    }
  }
}

// Returns the committee. The first line has to be a good LOGIN, so a client of some other protocol
// gets no further.
fn log_in(edit connection: listener.Connection, tokens: config.Tokens) -> Text? {
  connection.mark_idle()
  line = tasks.limit_waits(login_timeout, () => connection.read_line(max_line_size))
  token = protocol.parse_login(line) else {
    dismiss(edit connection, "begin with LOGIN and your token")
    return none
  }

  match auth_throttle.verify_token_text(connection.socket, token, tokens) {
    :valid(committee) => return committee
    :invalid => dismiss(edit connection, "wrong token")
    :try_later => dismiss(edit connection, "too many wrong tokens, so try later")
  }

  none
}

// A request is read to its end before it's refused, so that the next one starts in the right place.
fn read_request(edit connection: listener.Connection, edit session: Session) -> protocol.Request {
  line = connection.read_line(max_line_size) catch :too_long {
    has_rows = protocol.begins_rows(connection.buffered().first_items(max_line_size))
    connection.skip_line()
    if has_rows { skip_rows(edit connection) }
    fail Refusal.line_too_long
  }

  protocol.parse(
    line,
    if protocol.begins_rows(line) { read_rows(edit connection, edit session) } else { [] },
  )
}

fn read_rows(edit connection: listener.Connection, edit session: Session) -> List<List<u8>> {
  var lines = List<List<u8>>(), bytes = 0
  loop {
    line = read_short_line(edit connection) else {
      skip_rows(edit connection)
      fail BadRow { number: lines.size + 1, why: :line_too_long }
    }

    if protocol.ends_rows(line) { return lines }
    if lines.size == max_rows {
      skip_rows(edit connection)
      fail Refusal.too_many_rows
    }

    bytes += footprint.of_line(line)
    session.make_room(bytes) catch why {
      skip_rows(edit connection)
      fail why
    }

    lines.push(line)
  }
}

fn skip_rows(edit connection: listener.Connection) {
  loop {
    if read_short_line(edit connection) is some(line) and protocol.ends_rows(line) { return }
  }
}

// Skips a line that's too long, and returns none. To end the connection would lose its draft.
fn read_short_line(edit connection: listener.Connection) -> List<u8>? {
  connection.read_line(max_line_size) catch :too_long {
    connection.skip_line()
    return none
  }
}

// It goes in pieces, so that a long reply isn't held twice while the client reads it.
fn send_reply(edit connection: listener.Connection, edit reading_ahead: Turn, answer: Reply) {
  var piece = ""
  for line in answer.lines {
    piece.add("{line}\n")
    if piece.size >= piece_size {
      send(edit connection, edit reading_ahead, piece)
      piece.clear()
    }
  }

  piece.add("OK {answer.summary}\n")
  send(edit connection, edit reading_ahead, piece)
}

// A client may send a whole session before it reads any reply.
fn send(edit connection: listener.Connection, edit reading_ahead: Turn, text: Str) {
  max_buffered = if reading_ahead.try_take() { max_read_ahead } else { short_read_ahead }
  connection.send_while_reading(text, max_buffered)
}

fn dismiss(edit connection: listener.Connection, why: Str) {
  connection.send_while_reading("BYE {why}\n", short_read_ahead)
}

pub fn send_goodbye(socket: net.Conn, reason: listener.EndReason) {
  why = match reason {
    :full => "the server is full"
    :draining => "the server is shutting down"
    :idle => "timed out"
    :too_long => "the line is too long"
    :stopped(_) | :closed | :aborted => return
  }

  _ = Net.write(socket, "BYE {why}\n")
}
