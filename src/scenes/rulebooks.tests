// The rulebook, and what the operator may change in it.
import json
import server/scenarios
import ../helpers { date, rulebook_json, sample_rulebook }
import ../rulebook { Period, Rulebook }
import ./steps/operator { refused_restart, restart, Setup, token_of, with_periods, with_server }
import ./steps/treasurer { file_empty, log_in, send }

with scenarios

test "the rules come from the supplied rulebook" {
  with_server(() => {
    log_in("a")
    expect send("a", "RULES") == """
      THRESHOLD 200.00
      LIMIT 1000.00
      PERIOD Q1 2026-01-01 2026-03-31
      PERIOD Q2 2026-04-01 2026-06-30
      PERIOD Q3 2026-07-01 2026-09-30
      PERIOD Q4 2026-10-01 2026-12-31
      OK Harbor County 2026
      """
  })
}

test "with a report on file, the rulebook can gain a period, but its rules can't change" {
  with_server(() => {
    log_in("early")
    file_empty("early", ["Q1"])
    log = refused_restart(Setup { rulebook: rulebook_json.replace("200.00", "50.00") })
    expect log.contains("only the periods after the last")

    runoff = `"2026-12-31" }, { "name": "runoff", "start": "2027-01-01", "end": "2027-01-31"`
    restart(Setup { rulebook: rulebook_json.replace(`"2026-12-31"`, runoff) })
    log_in("a")
    expect send("a", "RULES").contains("PERIOD runoff")
  })
}

test "a period can be corrected or removed until any committee has filed for it" {
  with_server(() => {
    [first, second, third, _] = sample_rulebook().periods else panic("there are four quarters")
    restart(with_periods([first, second]))
    for name in ["ames", "boyd"] {
      log_in(name, name)
      file_empty(name, ["Q1"])
    }

    file_empty("boyd", ["Q2"])
    restart(with_periods([first, second, Period { ..third, end: date("2062-09-30") }]))
    restart(with_periods([first, second, third]))
    log_in("corrected")
    expect send("corrected", "RULES").contains("PERIOD Q3 2026-07-01 2026-09-30")

    tokens = "ames:{token_of("ames")},boyd:token-that-shuts-him-out"
    good = Setup { ..with_periods([first, second]), tokens }
    restart(good)
    higher_limit = Rulebook {
      ..sample_rulebook(),
      periods: [first, second],
      contribution_limit: 2_000,
    }

    for at, bad in [
      with_periods([first]),
      with_periods([first, Period { ..second, name: "spring" }]),
      with_periods([first, Period { ..second, end: date("2026-06-29") }]),
      Setup { rulebook: json.encode(higher_limit) },
    ] {
      expect refused_restart(Setup { ..bad, tokens }).contains("only the periods after the last")
      restart(good)
      log_in("{at}")
      expect send("{at}", "RULES").contains("PERIOD Q2 2026-04-01 2026-06-30\nOK")
    }
  })
}
