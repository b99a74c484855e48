// filing-desk --listen HOST:PORT --rulebook FILE [--data DIR] [--quota N]
//
// Receives campaign finance reports over TCP. README.md describes the protocol. The variable TOKENS
// lists the committees, as in `name:token,name:token`.
import cli
import net
import settings
import system
import tasks
import server/config
import server/listener
import server/rules
import server/saved_state
import ./quota { default_quota, Quota }
import ./rulebook { Rulebook }
import ./state { database, State }
import ./talk

data Options is cli.Cli {
  listen: net.Address,           // where treasurers connect
  rulebook: cli.File,            // the election's rules, in JSON
  data: cli.File?,               // the folder that holds the filings (data by default)
  quota: Quota = default_quota,  // how many rows and findings each committee's amendments may hold
}

// An amendment and its restatements are saved as one change, which the quota keeps in bounds.
const store_options = saved_state.Options { max_change_bytes: system.no_limit }

// The exit code is 2 for a bad setting, 3 if the data is in use, 4 if it's damaged, and 1 for any
// other failure.
fn main() {
  // It neither saves a rulebook nor serves until its tokens are known to reach every filing.
  claim before adopt(_) { check_reach returned _ }
  claim before serve(_, accepted, _) { check_reach(_, accepted) returned _ }

  system.private_file_modes()  // so that this machine's other users can't read what it saves
  options = cli.read<Options>("filing-desk")
  tokens = config.tokens_from_env("TOKENS")

  // allow(mass-assignment): the operator sets every field of the rulebook.
  supplied = settings.json_file<Rulebook>(options.rulebook.path())
  data: Path = options.data?.path() else "data"
  with saved_state.Store = database.open_in(data, store_options) {
    check_reach(database.state(), tokens)
    adopt(supplied)
    database.upkeep().run(() => serve(options.listen, tokens, options.quota))
  }
}

// Under any other name, a committee would see none of its filings, and could file them again.
fn check_reach(stored: State, tokens: config.Tokens) {
  claim succeeds == every name: Text {
    if stored.has_filings_of(name) { tokens.has(name) }
  }

  unreached = stored.committees().filter(name => not tokens.has(name))
  for name in unreached {
    Log.line("the committee {name} has filings, but isn't in TOKENS")
  }

  if not unreached.is_empty() {
    fail config.exit_error(
      2,
      "TOKENS needs the exact name of each committee that has filed; to shut one out, replace its token",
    )
  }
}

fn adopt(supplied: Rulebook) {
  // An ordinary restart writes nothing, so that filings can be read even if the disk is full.
  if database.state().adopted == supplied { return }
  if not database.change(rules.no_caller(), (state, _) => state.adopt(supplied)) {
    fail config.exit_error(
      2,
      "with reports on file, only the periods after the last filed one may change in the rulebook",
    )
  }
}

fn serve(address: net.Address, tokens: config.Tokens, quota: Quota) {
  has_listened = listener.serve(
    address.host,
    address.port,
    talk.options,
    port => Console.line("listening on {address.line_with_port(port)}"),
    connection => talk.handle_connection(edit connection, tokens, quota),
    talk.send_goodbye,
  )
  if not has_listened { tasks.quit(1) }
}
