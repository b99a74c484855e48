// Logging in, the limit on sessions, and how a connection ends.
import tasks
import server/scenarios { checkpoint, close, send_sigterm, wait, write_bytes }
import ./steps/operator { token_of, with_server }
import ./steps/treasurer { enter, expect_refused, log_in, send }

with scenarios

test "a client that doesn't log in is cut off, and its later lines aren't run" {
  with_server(() => {
    (line, answer) = each(
      ("RULES", "BYE begin with LOGIN and your token\n"),
      ("LOGIN token-for-tests-cole", "BYE wrong token\n"),
      ("LOGIN token-for-tests-ame", "BYE wrong token\n"),
      ("LOGIN ames", "BYE wrong token\n"),
      ("LOGIN", "BYE wrong token\n"),
    )
    reply = write_bytes("a", "{line}\nRULES\n", 1s)
    expect reply.bytes() == answer and reply.is_closed()
  })
}

test "a stranger may be silent for a minute, and a treasurer for longer" {
  with_server(() => {
    log_in("a")
    expect write_bytes("stranger", "", 70s).is_closed()
    expect send("a", "QUIT") == "OK goodbye, ames"
  })
}

test "a slip doesn't end a session, but QUIT does" {
  with_server(() => {
    log_in("a")
    expect_refused("a", ["RULSE"], :unknown_command)
    expect_refused("a", ["RULES please"], :bad_arguments)
    expect write_bytes("a", [0xff, '\n'], 1s).bytes().starts_with("ERR not_text")
    reply = write_bytes("a", "quit\r\n", 1s)
    expect reply.bytes() == "OK goodbye, ames\n" and reply.is_closed()
  })
}

test "an idle client is told of a shutdown, which doesn't wait for it" {
  with_server(() => {
    log_in("a")
    _ = send("a", "RULES")
    since = checkpoint()
    send_sigterm()
    expect since.exit_codes() == [0]
    expect checkpoint().at - since.at < 1000
    expect write_bytes("a", "", 1s).bytes() == "BYE the server is shutting down\n"
  })
}

const max_sessions = 8
const crowded = "BYE the committee has too many sessions open"

type Crowd = ames | am
type Party = Int where 1 <= it <= 10
type Exit = quit | hang_up | hang_up_in_schedule
type Visit = arrive(Crowd, Party) | leave(Crowd, Exit) | fall_silent
type Visits = List<Visit> where it.size <= 12

// Whatever a session can make the server hold, this bounds how much of it one committee gets.
test "a committee has eight sessions at most, and gets each back however it ends" (visits: Visits) {
  with_server(() => {
    var present = Map<Crowd, List<Text>>()
    for at, visit in visits {
      match visit {
        :arrive(crowd, party) => {
          edit own = present.get_or_insert(crowd, [])
          names = List.filled_by(party, guest => "{at}-{guest}")
          replies = tasks.map(names, name => send(name, "LOGIN {token_of(crowd.name)}"))
          expect replies.count(reply => reply == crowded) == max(own.size + party - max_sessions, 0)
          for guest, reply in replies {
            if reply == crowded { continue }
            expect reply == "OK {crowd.name}"
            own.push(names[guest])
          }
        }
        :leave(crowd, exit) => {
          name = present.get_or_insert(crowd, []).pop() else continue
          enter(name, ["REPORT Q1 0"])
          match exit {
            :quit => enter(name, ["QUIT"])
            :hang_up => close(name)
            :hang_up_in_schedule => {
              expect send(name, "SCHEDULE refunds") == ""
              close(name)
            }
          }
        }
        :fall_silent => {
          wait(31m)
          present.clear()
        }
      }
    }
  })
}
