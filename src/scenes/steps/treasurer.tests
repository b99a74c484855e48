// What a treasurer does in a scene. Each connection has a name, and is opened when it's first used.
import server/scenarios { write_bytes }
import ../../refusal { Refusal }
import ./operator { token_of }

// Returns the reply, which is empty if there wasn't one.
pub fn send(connection: Str, request: Str) -> Text {
  write_bytes(connection, "{request}\n", 10s).bytes().utf8_lossy().trim_end()
}

pub fn log_in(connection: Str, committee: Str = "ames") {
  expect send(connection, "LOGIN {token_of(committee)}") == "OK {committee}"
}

// Sends requests that all have to be accepted.
pub fn enter(connection: Str, requests: [Str]) {
  for request in requests {
    expect send(connection, request).lines().last() is some(last) and last.starts_with("OK")
  }
}

// Sends requests that all have to get just this refusal.
pub fn expect_refused(connection: Str, requests: [Str], why: Refusal) {
  for request in requests {
    expect send(connection, request) == "ERR {why.name} {why.message}"
  }
}

// This is for the reply to a race or a fault, which can go either way and may be cut short.
pub fn is_refusal(reply: Str, why: Refusal) -> Bool { reply.starts_with("ERR {why.name}") }

// The request that sends these rows, that many times over.
pub fn schedule(kind: Str, rows: [Str], times: Size = 1) -> Text {
  "SCHEDULE {kind}\n{rows.map(row => "{row}\n").join("").repeat(times)}END"
}

// Files an original with no rows for each of the periods.
pub fn file_empty(connection: Str, periods: [Str], balance: Int = 0) {
  for period in periods {
    enter(connection, ["REPORT {period} {balance}", "VALIDATE", "ATTEST {balance} Pat"])
  }
}

// What DRAFT prints, without its summary.
pub fn saved_draft(connection: Str) -> Text { send(connection, "DRAFT").cut_last('\n').0 }

// Files the open draft, and returns what follows its receipt.
pub fn effects_of_filing(connection: Str, closing: Str) -> Text {
  enter(connection, ["VALIDATE"])
  (receipt, rest) = send(connection, "ATTEST {closing} Pat Quill").cut('\n')
  rest else panic("refused: {receipt}")
}

// Attests as Lou. The receipts have to be for these periods and versions, as in "Q1 version=2",
// with one time and different ids.
pub fn expect_restated(connection: Str, closing: Str, versions: [Str]) {
  lines = send(connection, "ATTEST {closing} Lou").lines()
  expect lines.last() == "OK filed disagreeing=0 restated={versions.size - 1}"
  receipts = lines[..lines.size - 1].map(line => line.split(' ').list())
  expect receipts.map(words => words[..3].join(" ")) == versions.map(each => "RECEIPT {each}")
  expect Set.of(receipts.map(words => copy words[3])).size == versions.size
  expect receipts.all(words => words[4] == receipts[0][4] and words[5] == "by=Lou")
}
