// The text of the server's replies.
import ./report { Report, ScheduleKind }
import ./rows
import ./rulebook { Rulebook }

// A reply is sent as its lines, and then a last one of "OK" and the summary.
pub data Reply { lines: List<Text> = [], summary: Text }

pub fn rules(book: Rulebook) -> Reply {
  amounts: List<Text> = ["THRESHOLD {book.disclosure_threshold}", "LIMIT {book.contribution_limit}"]
  periods = book.periods.map(period => "PERIOD {period.name} {period.start} {period.end}")
  Reply { lines: amounts + periods, summary: book.election }
}

pub fn balances(of: Report) -> Reply {
  flows = "raised={of.raised()} refunded={of.refunded()} spent={of.spent()}"
  Reply { summary: "opening={of.opening} {flows} closing={of.closing()}" }
}

// Shows a report as the lines that would enter it.
pub fn contents(book: Rulebook, period: Size, of: Report) -> Reply {
  var lines: List<Text> = ["REPORT {book.periods[period].name} {of.opening}"]
  for kind in ScheduleKind.all {
    written = rows.write(kind, of)
    if written.is_empty() { continue }
    lines.push("SCHEDULE {kind.name}")
    lines += written
    lines.push("END")
  }

  Reply { ..balances(of), lines }
}
