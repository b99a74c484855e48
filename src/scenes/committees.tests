// Keeping committees apart.
import tasks
import server/scenarios
import ./steps/operator { committees, with_server }
import ./steps/samples { file_first, file_three_quarters }
import ./steps/treasurer { enter, expect_refused, log_in, schedule, send }

with scenarios

test "a committee sees nothing of another's, and doesn't make its validation stale" {
  with_server(() => {
    log_in("b", "boyd")
    enter("b", ["REPORT Q1 0", "VALIDATE"])
    file_first("a")
    expect send("b", "RECEIPTS") == "OK filings=0"
    expect_refused("b", ["SHOW Q1"], :not_filed)
    expect send("b", "TOTALS") == "OK donors=0"
    enter("b", ["ATTEST 0 Lou Marsh"])
  })
}

test "a session can't change its committee" {
  with_server(() => {
    file_first("a")
    log_in("b", "boyd")
    expect_refused("b", ["LOGIN token-for-tests-ames"], :unknown_command)
    expect send("b", "RECEIPTS") == "OK filings=0"
  })
}

const reads: List<Text> = [
  "RECEIPTS", "TOTALS", "AUDIT", "SHOW Q1", "SHOW Q1 1", "SHOW Q1 2", "SHOW Q2", "SHOW Q3", "DRAFT",
  "QUOTA",
]

// Tries every command that touches the filings, before and after it has some of its own. Returns
// the replies, without each receipt's id and time.
fn probe(committee: Str) -> List<Text> {
  log_in(committee, committee)
  attest: List<Text> = ["VALIDATE", "ATTEST 110 Lou"]
  requests = reads
    + ["AMEND Q1", "AMEND Q3", "REPORT Q2 0", "REPORT Q4 0"]
    + ["REPORT Q1 10", schedule("contributions", ["2026-01-05,ann,100"])]
    + attest
    + ["AMEND Q2", "REPORT Q2 110"]
    + attest
    + ["AMEND Q1", "RENAME ann anne", "DISCARD"]
    + ["AMEND Q1", "DRAFT", "OPENING 9", "VALIDATE", "ATTEST 109 Lou"]
    + reads
    + ["AMEND Q1", "RESTATE on", "VALIDATE", "ATTEST 109 Lou"]
    + reads
  requests.flat_map(request => {
    send(committee, request).lines().map(line => {
      line.split(' ')
        .filter(word => not word.starts_with("id=") and not word.starts_with("at="))
        .join(" ")
    })
  })
}

test "no reply depends on what another committee has filed, even one with a similar name" {
  with_server(() => {
    when_alone = probe("boyd")
    expect when_alone.count(line => line.starts_with("OK filed")) == 4

    // Ames has a donor in common with the others, an amendment, reports that disagree and a draft.
    file_three_quarters("a")
    enter("a", ["AMEND Q1", "OPENING 90", "VALIDATE", "ATTEST 240 Pat Quill"])
    enter("a", ["REPORT Q4 280", "VALIDATE"])
    own = reads.map(request => send("a", request))

    expect probe("am") == when_alone
    expect probe("ames-2") == when_alone
    expect reads.map(request => send("a", request)) == own
    enter("a", ["ATTEST 280 Pat Quill"])
  })
}

test "committees that attest at the same time each file their own report" {
  with_server(() => {
    for at, name in committees {
      log_in(name, name)
      enter(name, ["REPORT Q1 {at}", "VALIDATE"])
    }

    replies = simulate(only: [], () => {
      tasks.map_index(committees.size, at => send(committees[at], "ATTEST {at} Pat"))
    })

    for at, name in committees {
      expect send(name, "RECEIPTS") == "{replies[at].lines()[0]}\nOK filings=1"
      expect send(name, "TOTALS") == "OK donors=0 cash={at}.00"
    }
  })
}
