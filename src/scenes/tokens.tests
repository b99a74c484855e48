// Replacing tokens, and refusing to start with filings that no token reaches.
import server/scenarios
import ../helpers { rulebook_json }
import ./steps/operator { refused_restart, restart, Setup, tokens_for, with_server }
import ./steps/samples { file_first, RowCount }
import ./steps/treasurer { file_empty, log_in, send }

with scenarios

test "a token that's replaced stops working, and the new one reads the same filings" {
  with_server(() => {
    file_first("a")
    shown = send("a", "SHOW Q1")
    restart(Setup { tokens: "ames:token-that-replaces-it" })
    expect send("old", "LOGIN token-for-tests-ames") == "BYE wrong token"
    expect send("new", "LOGIN token-that-replaces-it") == "OK ames"
    expect send("new", "SHOW Q1") == shown
  })
}

test "the server names the committees whose filings no token reaches, and doesn't start" {
  with_server(Setup { tokens: tokens_for(["ames", "bell", "cole"]) }, () => {
    for name in ["ames", "bell"] {
      log_in(name, name)
      file_empty(name, ["Q1"])
    }

    // This rulebook would be saved, if the tokens weren't refused first.
    corrected = rulebook_json.replace("2026-12-31", "2026-12-30")
    log = refused_restart(Setup { rulebook: corrected, tokens: tokens_for(["Ames", "cole"]) })
    expect log.contains("ames") and log.contains("bell") and not log.contains("cole")

    restart(Setup {
      rulebook: corrected,
      tokens: "ames:replacement-token-ames,bell:replacement-token-bell",
    })

    for name in ["ames", "bell"] {
      expect send("{name} again", "LOGIN replacement-token-{name}") == "OK {name}"
      expect send("{name} again", "SHOW Q1").starts_with("REPORT Q1 0.00\nRECEIPT Q1 version=1 ")
    }
  })
}

// What a committee has filed, and whether it then keeps a token.
data Standing { reports: RowCount, keeps_token: Bool }

test "whoever has filed, the server runs just if each has a token under that exact name" (
  standings: [Standing; 4],
) {
  names: List<Text> = ["ames", "Ames", "am", "ames-2"]
  with_server(Setup { tokens: tokens_for(names) }, () => {
    var kept: List<Text> = ["newcomer"], unreached = List<Text>()
    for at, name in names {
      log_in(name, name)
      for period in 1..=standings[at].reports { file_empty(name, ["Q{period}"]) }

      if standings[at].keeps_token {
        kept.push(name)
      } else if standings[at].reports > 0 {
        unreached.push(name)
      }
    }

    setup = Setup { tokens: tokens_for(kept) }
    if unreached.is_empty() {
      restart(setup)
      log_in("newcomer", "newcomer")
    } else {
      named = refused_restart(setup).words().map(word => copy word).filter(word => names.has(word))
      expect named.sorted() == unreached.sorted()
    }
  })
}
