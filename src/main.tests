// These tests run the real main on a simulated network, disk and clock.
import tasks
import server/scenarios { close, wait }
import ./scenes/steps/operator { committees, refused_restart, restart, Setup, with_server }
import ./scenes/steps/samples {
  Dollars, file_first, file_three_quarters, prepare_first, Quarter, whole_year,
}
import ./scenes/steps/treasurer {
  enter, expect_refused, expect_restated, file_empty, is_refusal, log_in, schedule, send,
}

with scenarios

// ## Filing

test "a committee sees nothing of another's, and doesn't make its validation stale" {
  with_server(() => {
    log_in("b", "boyd")
    enter("b", ["REPORT Q1 0", "VALIDATE"])
    file_first("a")
    expect send("b", "RECEIPTS") == "OK filings=0"
    expect_refused("b", ["SHOW Q1"], :not_filed)
    expect send("b", "TOTALS") == "OK donors=0"
    enter("b", ["ATTEST 0 Lou Marsh"])
  })
}

// ## The quota

test "QUOTA counts the committee's filed amendments, and no original or draft" {
  with_server(() => {
    file_first("a")
    enter("a", ["AMEND Q1", "VALIDATE"])
    expect send("a", "quota") == "OK used=0 quota=2000000"
    expect_refused("a", ["QUOTA Q1"], :bad_arguments)
    enter("a", ["ATTEST 250 Pat"])
    expect send("a", "QUOTA") == "OK used=100 quota=2000000"

    enter("a", ["AMEND Q1", schedule("contributions", ["2026-01-05,ann,1"], times: 150)])
    enter("a", ["VALIDATE", "ATTEST 250 Pat"])
    restart(Setup { flags: "--quota 7" })
    log_in("b")
    expect send("b", "QUOTA") == "OK used=250 quota=7"
  })
}

test "the operator sets the quota for one run, and lowering it removes nothing" {
  with_server(Setup { flags: "--quota 100" }, () => {
    file_first("a")
    enter("a", ["AMEND Q1", "VALIDATE", "ATTEST 250 Pat", "AMEND Q1", "VALIDATE"])
    expect_refused("a", ["ATTEST 250 Pat"], :over_quota)

    restart(Setup { flags: each("--quota 101", "--quota 1000000000", "") })
    log_in("b")
    enter("b", ["AMEND Q1", "VALIDATE", "ATTEST 250 Pat"])

    restart(Setup { flags: "--quota 0" })
    log_in("c")
    expect send("c", "RECEIPTS").ends_with("OK filings=3")
    file_empty("c", ["Q2"], balance: 250)
  })
}

test "VALIDATE says when the quota would refuse a draft, and the operator can then raise it" {
  with_server(Setup { flags: "--quota 200" }, () => {
    log_in("a")
    file_empty("a", ["Q1", "Q2"])
    expect send("a", "QUOTA") == "OK used=0 quota=200"
    enter("a", ["AMEND Q1", "OPENING 5", "VALIDATE", "ATTEST 5 Pat"])
    expect send("a", "QUOTA") == "OK used=100 quota=200"
    log_in("other", "boyd")
    expect send("other", "QUOTA") == "OK used=0 quota=200"

    enter("a", ["AMEND Q1", "OPENING 6", "RESTATE on"])
    expect send("a", "VALIDATE") == """
      DISAGREES Q2 version=1
      NOW Q2 wrong_opening stated=0.00 carried=6.00
      RESTATED Q2 version=2 opening=6.00 closing=6.00
      OK over_quota errors=0 unexplained=0 closing=6.00 restated=1
      """
    expect_refused("a", ["ATTEST 6.00 Lou"], :over_quota)
    enter("a", ["RESTATE off"])
    expect send("a", "VALIDATE") == "OK ready errors=0 unexplained=0 closing=6.00"
    enter("a", ["ATTEST 6.00 Lou", "AMEND Q2"])
    expect send("a", "VALIDATE").ends_with("\nOK over_quota errors=1 unexplained=0 closing=0.00")
    expect_refused("a", ["ATTEST 0.00 Lou"], :has_errors)

    restart(Setup { flags: "--quota 201" })
    log_in("b")
    enter("b", ["AMEND Q2", "OPENING 6"])
    expect send("b", "VALIDATE") == "OK ready errors=0 unexplained=0 closing=6.00"
    enter("b", ["ATTEST 6 Lou"])
    expect send("b", "QUOTA") == "OK used=300 quota=201"
    expect send("b", "AUDIT") == "OK disagreeing=0"

    restart(Setup { flags: "--quota 0" })
    log_in("c")
    expect send("c", "RECEIPTS").ends_with("OK filings=5")
    enter("c", ["REPORT Q3 6"])
    expect send("c", "VALIDATE") == "OK ready errors=0 unexplained=0 closing=6.00"
    enter("c", ["ATTEST 6 Lou"])

    restart()
    log_in("d")
    expect send("d", "QUOTA") == "OK used=300 quota=2000000"
  })
}

test "the quota is ATTEST's last refusal, and leaves the draft open" {
  with_server(Setup { flags: "--quota 0" }, () => {
    log_in("a")
    file_empty("a", ["Q1"])
    enter("a", ["AMEND Q1", "OPENING -5"])
    expect send("a", "VALIDATE").ends_with("\nOK over_quota errors=0 unexplained=1 closing=-5.00")
    expect_refused("a", ["ATTEST -5 Lou"], :unexplained)
    enter("a", ["EXPLAIN 1 a fee", "VALIDATE"])
    expect_refused("a", ["ATTEST 0 Lou"], :wrong_closing)
    expect_refused("a", ["ATTEST -5 Lou"], :over_quota)
    expect send("a", "DRAFT").starts_with("AMEND Q1\nOPENING -5.00\n")
  })
}

// Sizes are in steps of 50 lines, so that what's used often lands just on the quota.
type Fifties = Int where 0 <= it <= 3
type Room = Int where 0 <= it <= 16
data Attempt { quarter: Quarter, rows: Fifties, opening: Dollars, restates: Bool }
type Attempts = List<Attempt> where it.size <= 6

test "ATTEST files whatever VALIDATE calls ready, and only the quota makes it say over_quota" (
  room: Room,
  has_one_more: Bool,
  attempts: Attempts,
) {
  quota = 50 * room + Int(has_one_more)
  with_server(Setup { flags: "--quota {quota}" }, () => {
    log_in("a")

    // Every report closes as it opens, so a new opening balance for Q1 upsets all the others.
    var lines = [100, 100, 100], openings = [0, 0, 0], used = 0
    file_empty("a", ["Q1", "Q2", "Q3"])
    for attempt in attempts {
      quarter = attempt.quarter % 3
      opening = if quarter == 0 { attempt.opening } else { openings[0] }
      rows = schedule("disclosures", ["ann,Ann Lee,4 Elm St,nurse"], times: 50 * attempt.rows)
      enter("a", ["AMEND Q{quarter + 1}", "OPENING {opening}", rows])
      if attempt.restates { enter("a", ["RESTATE on"]) }

      // They have to fit as if they were filed one at a time.
      var next_lines = lines, next_openings = openings, next_used = used, fits = true
      next_lines[quarter] = max(50 * attempt.rows, 100)
      for period in quarter..3 {
        if period > quarter and (not attempt.restates or openings[period] == opening) { continue }
        if next_used >= quota { fits = false }
        next_used += next_lines[period]
        next_openings[period] = opening
      }

      verdict = send("a", "VALIDATE").lines().last()?.words().get(1).map(word => copy word)
      answer = send("a", "ATTEST {opening} Pat")
      expect verdict == if fits { "ready" } else { "over_quota" }
      if fits {
        expect answer.starts_with("RECEIPT ")
        (lines, openings, used) = (next_lines, next_openings, next_used)
      } else {
        expect is_refusal(answer, :over_quota)
        enter("a", ["DISCARD"])
      }

      expect send("a", "QUOTA") == "OK used={used} quota={quota}"
    }
  })
}

test "a quota has to be a whole number from 0 to 1,000,000,000" {
  with_server(() => {
    for quota in ["-1", "lots", "1000000001", "1.5", "1e3", "2,000", "''", "", "9".repeat(30)] {
      _ = refused_restart(Setup { flags: "--quota {quota}" })
      restart()
    }
  })
}

// ## Keeping committees apart

const reads: List<Text> = [
  "RECEIPTS", "TOTALS", "AUDIT", "SHOW Q1", "SHOW Q1 1", "SHOW Q1 2", "SHOW Q2", "SHOW Q3", "DRAFT",
  "QUOTA",
]

// Tries every command that touches the filings, before and after it has some of its own. Returns
// the replies, without each receipt's id and time.
fn probe(committee: Str) -> List<Text> {
  log_in(committee, committee)
  attest: List<Text> = ["VALIDATE", "ATTEST 110 Lou"]
  requests = reads
    + ["AMEND Q1", "AMEND Q3", "REPORT Q2 0", "REPORT Q4 0"]
    + ["REPORT Q1 10", schedule("contributions", ["2026-01-05,ann,100"])]
    + attest
    + ["AMEND Q2", "REPORT Q2 110"]
    + attest
    + ["AMEND Q1", "RENAME ann anne", "DISCARD"]
    + ["AMEND Q1", "DRAFT", "OPENING 9", "VALIDATE", "ATTEST 109 Lou"]
    + reads
    + ["AMEND Q1", "RESTATE on", "VALIDATE", "ATTEST 109 Lou"]
    + reads
  requests.flat_map(request => {
    send(committee, request).lines().map(line => {
      line.split(' ')
        .filter(word => not word.starts_with("id=") and not word.starts_with("at="))
        .join(" ")
    })
  })
}

test "no reply depends on what another committee has filed, even one with a similar name" {
  with_server(() => {
    when_alone = probe("boyd")
    expect when_alone.count(line => line.starts_with("OK filed")) == 4

    // Ames has a donor in common with the others, an amendment, reports that disagree and a draft.
    file_three_quarters("a")
    enter("a", ["AMEND Q1", "OPENING 90", "VALIDATE", "ATTEST 240 Pat Quill"])
    enter("a", ["REPORT Q4 280", "VALIDATE"])
    own = reads.map(request => send("a", request))

    expect probe("am") == when_alone
    expect probe("ames-2") == when_alone
    expect reads.map(request => send("a", request)) == own
    enter("a", ["ATTEST 280 Pat Quill"])
  })
}

test "committees that attest at the same time each file their own report" {
  with_server(() => {
    for at, name in committees {
      log_in(name, name)
      enter(name, ["REPORT Q1 {at}", "VALIDATE"])
    }

    replies = simulate(only: [], () => {
      tasks.map_index(committees.size, at => send(committees[at], "ATTEST {at} Pat"))
    })

    for at, name in committees {
      expect send(name, "RECEIPTS") == "{replies[at].lines()[0]}\nOK filings=1"
      expect send(name, "TOTALS") == "OK donors=0 cash={at}.00"
    }
  })
}

test "a session can't change its committee" {
  with_server(() => {
    file_first("a")
    log_in("b", "boyd")
    expect_refused("b", ["LOGIN token-for-tests-ames"], :unknown_command)
    expect send("b", "RECEIPTS") == "OK filings=0"
  })
}

// ## Sharing the memory

// Its footprint is about 700 bytes for each row, so 18,000 rows need the committee's turn.
fn wide_disclosures(count: Size) -> Text {
  text = "x".repeat(200)
  schedule("disclosures", ["ann,{text},{text},{text}"], times: count)
}

fn take_turn(connection: Str, period: Str) {
  log_in(connection)
  enter(connection, ["REPORT {period} 0", wide_disclosures(18_000)])
}

test "a large request is refused until the committee's other session lets go, however it does" {
  set_time_limit(120s)
  with_server(() => {
    take_turn("a", "Q1")
    prepare_first("b")
    expect_refused("b", [wide_disclosures(18_000)], :busy)
    match each(0..6) {
      0 => enter("a", ["DISCARD"])
      1 => enter("a", [wide_disclosures(1)])
      2 => enter("a", ["VALIDATE", "ATTEST 0 Pat"])
      3 => enter("a", ["QUIT"])
      4 => close("a")
      else => for _ in 0..2 {
        wait(16m, jumps: 2)
        enter("b", ["RULES"])
      }
    }

    enter("b", [wide_disclosures(18_000)])
  })
}

test "a session that's refused keeps its draft and validation, and other committees aren't refused" {
  set_time_limit(120s)
  with_server(() => {
    log_in("b")
    enter("b", ["REPORT Q1 0", wide_disclosures(9_000), "VALIDATE", "ATTEST 0 Pat"])
    enter("b", ["AMEND Q1", "OPENING 5", "VALIDATE"])
    take_turn("a", "Q2")
    expect_refused("b", ["DRAFT", "SHOW Q1", wide_disclosures(9_001)], :busy)
    enter("b", ["TOTALS", "AUDIT", "RECEIPTS", "ATTEST 5 Pat"])
    log_in("c", "ames-2")
    enter("c", ["REPORT Q1 0", wide_disclosures(18_000)])
  })
}

test "a session that's at the limit needs the turn for anything more" {
  set_time_limit(120s)
  with_server(() => {
    file_three_quarters("b")
    enter("b", ["AMEND Q1", "OPENING 90", "VALIDATE", "ATTEST 240 Pat"])

    // With its two findings, this comes to just 12,000,000 bytes.
    spent = schedule("spending", ["2026-10-01,x,500,{"x".repeat(192)}"])
    enter("b", ["REPORT Q4 0", wide_disclosures(17_069), spent, "VALIDATE"])
    take_turn("a", "Q4")
    requests = ["VALIDATE", "TOTALS", "AUDIT", "RECEIPTS", "SHOW Q1", "EXPLAIN 1 x"]
    expect_refused("b", requests, :busy)
    enter("a", ["DISCARD"])
    enter("b", requests)
  })
}

test "a longer id needs the turn just if it takes the draft over the limit" {
  set_time_limit(120s)
  with_server(() => {
    // This leaves room for another 7 bytes in each row.
    log_in("b")
    enter("b", ["REPORT Q1 0", wide_disclosures(16_900), "VALIDATE"])
    take_turn("a", "Q1")
    enter("b", ["RENAME ann {"a".repeat(10)}", "RENAME {"a".repeat(10)} ann", "VALIDATE"])
    expect_refused("b", ["RENAME ann {"a".repeat(11)}"], :busy)
    expect_refused("b", ["RENAME bo {"a".repeat(64)}"], :unknown_donor)
    enter("b", ["ATTEST 0 Pat"])

    // It keeps the turn for as long as the ids are long.
    enter("a", [wide_disclosures(1)])
    enter("b", ["AMEND Q1"])
    expect send("b", "RENAME ann {"a".repeat(11)}") == "OK renamed rows=16900"
    expect_refused("a", [wide_disclosures(18_000)], :busy)
    enter("b", ["RENAME {"a".repeat(11)} ann"])
    enter("a", [wide_disclosures(18_000)])
  })
}

test "when several sessions send a large schedule at once, just one gets the turn" {
  set_time_limit(120s)
  with_server(() => {
    for name in ["a", "b", "c"] { prepare_first(name) }
    replies = tasks.map(["a", "b", "c"], name => send(name, wide_disclosures(18_000)))
    expect replies.count(reply => reply.starts_with("OK")) == 1
    expect replies.count(reply => is_refusal(reply, :busy)) == 2
  })
}

test "restatements that are large together need the turn, and keep it until they're filed" {
  set_time_limit(120s)
  with_server(() => {
    log_in("a")
    file_empty("a", ["Q1"])
    for period in ["Q2", "Q3"] {
      enter("a", ["REPORT {period} 0", wide_disclosures(9_000), "VALIDATE", "ATTEST 0 Pat"])
    }

    take_turn("b", "Q4")
    enter("a", ["AMEND Q1", "RESTATE on"])
    expect send("a", "VALIDATE").ends_with(" restated=0")
    enter("a", ["OPENING 1"])
    expect_refused("a", ["VALIDATE"], :busy)

    enter("b", [wide_disclosures(1)])
    expect send("a", "VALIDATE").ends_with(" restated=2")
    expect_refused("b", [wide_disclosures(18_000)], :busy)
    expect_restated("a", "1", whole_year[..3])
    enter("b", [wide_disclosures(18_000)])
  })
}
