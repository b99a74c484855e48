// Plays the demo's session to the built server, on a real socket.
import server/listener
import ./client { connect, read_reply, run_server }

const demo: Str = embed "../demo/session.txt"

fn main() {
  run_server("data", _ => {
    var treasurer = connect()
    play_demo(edit treasurer.desk)
  })
}

fn play_demo(edit desk: listener.Connection) {
  desk.send(demo)
  var lines = List<Text>()
  while not lines.has("OK goodbye, ames") { lines += read_reply(edit desk) }
  for expected in [
    "FLAG crossed_threshold ann-lee given=225.00",
    "DISAGREES Q2 version=1",
    "OK donors=1 cash=530.00",
    "RESTATED Q2 version=2 opening=455.00 closing=530.00",
    "OK filed disagreeing=0 restated=1",
  ] {
    if not lines.has(expected) { panic("the demo didn't print {expected}") }
  }
}
