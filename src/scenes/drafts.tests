// Entering a draft, and entering it again from what DRAFT prints.
import server/scenarios { close, write_bytes }
import ../report { ScheduleKind }
import ./steps/operator { with_server }
import ./steps/samples { Dollars, RowCount }
import ./steps/treasurer { enter, expect_refused, log_in, saved_draft, schedule, send }

with scenarios

test "a report is entered schedule by schedule, and one that's sent again is replaced" {
  with_server(() => {
    log_in("a")
    enter("a", [
      "REPORT Q1 10",
      schedule("contributions", ["2026-01-05,ann,999"]),
      schedule("spending", ["2026-02-01,Dover Print,30,signs"]),
      schedule("contributions", ["2026-01-05,ann,50", "2026-01-06,bo,5"]),
      "OPENING 100",
    ])
    expect send("a", "DRAFT") == """
      REPORT Q1 100.00
      SCHEDULE contributions
      2026-01-05,ann,50.00
      2026-01-06,bo,5.00
      END
      SCHEDULE spending
      2026-02-01,Dover Print,30.00,signs
      END
      OK opening=100.00 raised=55.00 refunded=0.00 spent=30.00 closing=125.00
      """
  })
}

test "a session has one draft at a time" {
  with_server(() => {
    log_in("a")
    expect_refused("a", [schedule("refunds", [])], :no_draft)
    expect_refused("a", ["REPORT Q9 0"], :unknown_period)
    expect_refused("a", ["REPORT Q1"], :bad_balance)
    enter("a", ["REPORT Q1 0"])
    expect_refused("a", ["REPORT Q1 5"], :draft_open)
    enter("a", ["DISCARD", "REPORT Q1 5"])
  })
}

test "commands and schedule names ignore case, and period names don't" {
  with_server(() => {
    log_in("a")
    expect_refused("a", ["report q1 0"], :unknown_period)
    enter("a", ["report Q1 0"])
    expect send("a", "schedule CONTRIBUTIONS\n2026-01-15,al,5\nend")
      == "OK opening=0.00 raised=5.00 refunded=0.00 spent=0.00 closing=5.00"
  })
}

test "a refused schedule gets one reply, changes nothing, and isn't run as commands" {
  with_server(() => {
    log_in("a")
    enter("a", ["REPORT Q1 0", schedule("refunds", ["2026-01-05,ann,5"])])
    before = send("a", "DRAFT")
    (request, answer) = each(
      (schedule("refunds", ["2026-01-05,bo,5", "DISCARD"]), "ERR bad_row row 2:"),
      (schedule("refunds", ["x".repeat(2_049), "DISCARD"]), "ERR line_too_long row 1:"),
      (schedule("refunds", ["x\n".repeat(20_000), "DISCARD"]), "ERR too_many_rows"),
      (schedule("gifts", ["DISCARD"]), "ERR unknown_schedule"),
      ("SCHEDULE\trefunds\nDISCARD\nEND", "ERR unknown_command"),
      (schedule("refunds".pad_end(2_048), ["DISCARD"]), "ERR line_too_long"),
    )
    reply = send("a", request)
    expect reply.starts_with(answer) and reply.lines().size == 1
    expect send("a", "DRAFT") == before
  })
}

// What may follow the word on its line. A letter would make it another word.
type Tail = List<u8> where not it.has('\n') and not (it.first() is some(c) and c.is_letter())

test "whatever follows SCHEDULE on its line, it and its rows are one request" (
  tail: Tail,
  is_long: Bool,
) {
  with_server(() => {
    log_in("a")
    enter("a", ["REPORT Q1 0"])
    padding = " ".repeat(if is_long { 5_000 } else { 0 })
    request = concat([" Schedule", tail, padding, "\nDISCARD\nQUIT\nEND\n"])
    reply = write_bytes("a", request, 10s).bytes().utf8_lossy()
    expect reply.starts_with("ERR ") and reply.lines().size == 1
    enter("a", ["DISCARD"])
  })
}

test "an amendment that's entered again from DRAFT doesn't bring back what it removed" {
  with_server(() => {
    log_in("a")
    enter("a", [
      "REPORT Q1 100",
      schedule("disclosures", ["ann,Someone Else,4 Elm St,nurse"]),
      "VALIDATE",
      "ATTEST 100 Pat",
    ])
    enter("a", ["AMEND Q1", schedule("disclosures", [])])
    saved = saved_draft("a")
    close("a")

    log_in("b")
    enter("b", ["AMEND Q1"])
    _ = send("b", saved)
    enter("b", ["VALIDATE", "ATTEST 100 Pat"])
    expect not send("b", "SHOW Q1").contains("Someone Else")
  })
}

data Edit { kind: ScheduleKind, rows: RowCount }
type Edits = List<Edit> where it.size <= 6
data Entry { opening: Dollars, edits: Edits }

// Each row mentions `mark`, so that rows from different entries can be told apart.
fn make_entry(connection: Str, entry: Entry, mark: Int) {
  enter(connection, ["OPENING {entry.opening}"])
  for Edit { kind, rows } in entry.edits {
    row = match kind {
      :contributions | :refunds => "2026-01-05,ann,{mark}"
      :spending => "2026-01-05,\"Dover, Inc.\",{mark},END"
      :disclosures => "ann,Ann Lee,{mark} Elm St,nurse"
    }

    enter(connection, [schedule(kind.name, [row], times: rows)])
  }
}

test "DRAFT's lines enter any draft again on a new connection" (
  amends: Bool,
  restates: Bool,
  entry: Entry,
) {
  with_server(() => {
    log_in("a")
    enter("a", ["REPORT Q1 0"])
    if amends {
      full = ScheduleKind.all.map(kind => Edit { kind, rows: 1 })
      make_entry("a", Entry { opening: 7, edits: full }, 1)
      enter("a", ["VALIDATE", "ATTEST 6 Pat", "AMEND Q1"])
      if restates { enter("a", ["RESTATE on"]) }
    }

    make_entry("a", entry, 2)
    log_in("b")
    expect not send("b", saved_draft("a")).contains("ERR")
    for request in ["DRAFT", "VALIDATE"] { expect send("b", request) == send("a", request) }
  })
}
