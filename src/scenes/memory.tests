// Sharing the memory among a committee's sessions.
import tasks
import server/scenarios { close, wait }
import ./steps/operator { with_server }
import ./steps/samples { file_three_quarters, prepare_first, whole_year }
import ./steps/treasurer {
  enter, expect_refused, expect_restated, file_empty, is_refusal, log_in, schedule, send,
}

with scenarios

// Its footprint is about 700 bytes for each row, so 18,000 rows need the committee's turn.
fn wide_disclosures(count: Size) -> Text {
  text = "x".repeat(200)
  schedule("disclosures", ["ann,{text},{text},{text}"], times: count)
}

fn take_turn(connection: Str, period: Str) {
  log_in(connection)
  enter(connection, ["REPORT {period} 0", wide_disclosures(18_000)])
}

test "a large request is refused until the committee's other session lets go, however it does" {
  set_time_limit(120s)
  with_server(() => {
    take_turn("a", "Q1")
    prepare_first("b")
    expect_refused("b", [wide_disclosures(18_000)], :busy)
    match each(0..6) {
      0 => enter("a", ["DISCARD"])
      1 => enter("a", [wide_disclosures(1)])
      2 => enter("a", ["VALIDATE", "ATTEST 0 Pat"])
      3 => enter("a", ["QUIT"])
      4 => close("a")
      else => for _ in 0..2 {
        wait(16m, jumps: 2)
        enter("b", ["RULES"])
      }
    }

    enter("b", [wide_disclosures(18_000)])
  })
}

test "a session that's refused keeps its draft and validation, and other committees aren't refused" {
  set_time_limit(120s)
  with_server(() => {
    log_in("b")
    enter("b", ["REPORT Q1 0", wide_disclosures(9_000), "VALIDATE", "ATTEST 0 Pat"])
    enter("b", ["AMEND Q1", "OPENING 5", "VALIDATE"])
    take_turn("a", "Q2")
    expect_refused("b", ["DRAFT", "SHOW Q1", wide_disclosures(9_001)], :busy)
    enter("b", ["TOTALS", "AUDIT", "RECEIPTS", "ATTEST 5 Pat"])
    log_in("c", "ames-2")
    enter("c", ["REPORT Q1 0", wide_disclosures(18_000)])
  })
}

test "a session that's at the limit needs the turn for anything more" {
  set_time_limit(120s)
  with_server(() => {
    file_three_quarters("b")
    enter("b", ["AMEND Q1", "OPENING 90", "VALIDATE", "ATTEST 240 Pat"])

    // With its two findings, this comes to just 12,000,000 bytes.
    spent = schedule("spending", ["2026-10-01,x,500,{"x".repeat(192)}"])
    enter("b", ["REPORT Q4 0", wide_disclosures(17_069), spent, "VALIDATE"])
    take_turn("a", "Q4")
    requests = ["VALIDATE", "TOTALS", "AUDIT", "RECEIPTS", "SHOW Q1", "EXPLAIN 1 x"]
    expect_refused("b", requests, :busy)
    enter("a", ["DISCARD"])
    enter("b", requests)
  })
}

test "a longer id needs the turn just if it takes the draft over the limit" {
  set_time_limit(120s)
  with_server(() => {
    // This leaves room for another 7 bytes in each row.
    log_in("b")
    enter("b", ["REPORT Q1 0", wide_disclosures(16_900), "VALIDATE"])
    take_turn("a", "Q1")
    enter("b", ["RENAME ann {"a".repeat(10)}", "RENAME {"a".repeat(10)} ann", "VALIDATE"])
    expect_refused("b", ["RENAME ann {"a".repeat(11)}"], :busy)
    expect_refused("b", ["RENAME bo {"a".repeat(64)}"], :unknown_donor)
    enter("b", ["ATTEST 0 Pat"])

    // It keeps the turn for as long as the ids are long.
    enter("a", [wide_disclosures(1)])
    enter("b", ["AMEND Q1"])
    expect send("b", "RENAME ann {"a".repeat(11)}") == "OK renamed rows=16900"
    expect_refused("a", [wide_disclosures(18_000)], :busy)
    enter("b", ["RENAME {"a".repeat(11)} ann"])
    enter("a", [wide_disclosures(18_000)])
  })
}

test "when several sessions send a large schedule at once, just one gets the turn" {
  set_time_limit(120s)
  with_server(() => {
    for name in ["a", "b", "c"] { prepare_first(name) }
    replies = tasks.map(["a", "b", "c"], name => send(name, wide_disclosures(18_000)))
    expect replies.count(reply => reply.starts_with("OK")) == 1
    expect replies.count(reply => is_refusal(reply, :busy)) == 2
  })
}

test "restatements that are large together need the turn, and keep it until they're filed" {
  set_time_limit(120s)
  with_server(() => {
    log_in("a")
    file_empty("a", ["Q1"])
    for period in ["Q2", "Q3"] {
      enter("a", ["REPORT {period} 0", wide_disclosures(9_000), "VALIDATE", "ATTEST 0 Pat"])
    }

    take_turn("b", "Q4")
    enter("a", ["AMEND Q1", "RESTATE on"])
    expect send("a", "VALIDATE").ends_with(" restated=0")
    enter("a", ["OPENING 1"])
    expect_refused("a", ["VALIDATE"], :busy)

    enter("b", [wide_disclosures(1)])
    expect send("a", "VALIDATE").ends_with(" restated=2")
    expect_refused("b", [wide_disclosures(18_000)], :busy)
    expect_restated("a", "1", whole_year[..3])
    enter("b", [wide_disclosures(18_000)])
  })
}
