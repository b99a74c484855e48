// What an operator does in a scene. A scene runs the real main on a simulated network, disk and
// clock.
import json
import server/scenarios { power_loss, run_command, send_sigterm, start, stored_rows, write_file }
import ../../helpers { rulebook_json, sample_rulebook }
import ../../main
import ../../rulebook { Period, Rulebook }

// Some names, and so some tokens, begin with others.
pub const committees: List<Text> = ["ames", "boyd", "am", "ames-2"]

pub fn token_of(committee: Str) -> Text { "token-for-tests-{committee}" }

pub fn tokens_for(names: [Text]) -> Text { names.map(name => "{name}:{token_of(name)}").join(",") }

const usual_tokens: Text = tokens_for(committees)

// How the server is started. A scene gives just what differs from the usual, at each start.
pub data Setup {
  rulebook: Text = rulebook_json,
  tokens: Text = usual_tokens,
  port: Int = 8090,
  flags: Text = "",
  variables: Text = "",  // Unlike the rest, these stay set once the server has run with them.
}

pub fn Setup.command_line(self) -> Text {
  "{@variables} TOKENS={@tokens} --listen 127.0.0.1:{@port} --rulebook rules.json {@flags}"
}

// The usual setup, with other periods in its rulebook.
pub fn with_periods(periods: [Period]) -> Setup {
  Setup { rulebook: json.encode(Rulebook { ..sample_rulebook(), periods }) }
}

// The server starts with no filings, unless `data_folder` has the files of some.
pub fn with_server(setup: Setup = Setup {}, data_folder: [(Str, [u8])] = [], scene: fn()) {
  scenarios.run(main.main, autostart: false, () => {
    for (name, bytes) in data_folder { write_file("data/{name}", bytes) }
    restart(setup)
    scene()
  })
}

// A server that's running is stopped cleanly first.
pub fn restart(setup: Setup = Setup {}) {
  write_file("rules.json", setup.rulebook)
  start(setup.command_line().words().map(word => copy word))
}

// Stops the running server. The next has to exit with 2, save nothing and log no token. Returns its
// log.
pub fn refused_restart(setup: Setup) -> Text {
  send_sigterm()
  saved = stored_rows()
  write_file("rules.json", setup.rulebook)
  refused = run_command(setup.command_line())
  expect refused.exit_code == 2 and not refused.stderr.contains("token-for")
  expect stored_rows() == saved
  refused.stderr
}

// Whatever wasn't synced is lost, and the server starts again as it was set up.
pub fn cut_power_and_restart() {
  power_loss()
  start([])
}
