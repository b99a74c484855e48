// The text of the server's replies.
import tasks
import ./audit { Disagreement }
import ./draft { Draft }
import ./finding { Finding, Remark }
import ./history { Filing, Mention, Receipt }
import ./report { Report, ScheduleKind }
import ./rows
import ./rulebook { Rulebook }
import ./totals { Totals }
import ./validation { Validation }

// A reply is sent as its lines, and then a last one of "OK" and the summary.
pub data Reply { lines: List<Text> = [], summary: Text }

pub fn rules(book: Rulebook) -> Reply {
  amounts: List<Text> = ["THRESHOLD {book.disclosure_threshold}", "LIMIT {book.contribution_limit}"]
  periods = book.periods.map(period => "PERIOD {period.name} {period.start} {period.end}")
  Reply { lines: amounts + periods, summary: book.election }
}

pub fn balances(of: Report) -> Reply {
  flows = "raised={of.raised()} refunded={of.refunded()} spent={of.spent()}"
  Reply { summary: "opening={of.opening} {flows} closing={of.closing()}" }
}

// Shows a draft as the requests that would enter it on a new connection.
pub fn drafted(book: Rulebook, open: Draft) -> Reply {
  if open.version == 1 { return contents(book, open.period, open.report) }

  // An amendment starts as a copy, so even an empty schedule has to be sent.
  var lines: List<Text> = [
    "AMEND {book.periods[open.period].name}",
    "OPENING {open.report.opening}",
  ]
  if open.is_restating { lines.push("RESTATE on") }
  for kind in ScheduleKind.all { lines += schedule_lines(kind, rows.write(kind, open.report)) }
  Reply { ..balances(open.report), lines }
}

// Shows a report as the lines that would enter it as an original.
fn contents(book: Rulebook, period: Size, of: Report) -> Reply {
  var lines: List<Text> = ["REPORT {book.periods[period].name} {of.opening}"]
  for kind in ScheduleKind.all {
    written = rows.write(kind, of)
    if not written.is_empty() { lines += schedule_lines(kind, written) }
  }

  Reply { ..balances(of), lines }
}

fn schedule_lines(kind: ScheduleKind, take written: List<Text>) -> List<Text> {
  written.insert(0, "SCHEDULE {kind.name}")
  written.push("END")
  written
}

pub fn renamed(book: Rulebook, rows: Int, remaining: [Mention]) -> Reply {
  Reply {
    lines: remaining.map(each => "REMAINS {book.periods[each.period].name} rows={each.rows}"),
    summary: "renamed rows={rows}",
  }
}

pub fn validation(book: Rulebook, checked: Validation, of: Report, is_over_quota: Bool) -> Reply {
  var warnings = 0
  var lines = remark_lines(checked.remarks, edit warnings)
  for each in checked.restatements() {
    name = book.periods[each.period()].name
    lines += disagreement_lines(book, each.cause)
    lines.push(
      "RESTATED {name} version={each.version} opening={each.opening} closing={each.closing()}"
    )
    listed = each.remarks.filter(remark => remark.finding.severity() is not :flag)
    lines += remark_lines(listed, edit warnings)

    // There may be millions of lines, and other sessions mustn't have to wait for them all.
    _ = tasks.yield_now()
  }

  errors = checked.count(remark => remark.is_error())
  unexplained = checked.count(remark => remark.is_unexplained())
  verdict = if is_over_quota {
    "over_quota"
  } else if errors + unexplained == 0 {
    "ready"
  } else {
    "not_ready"
  }

  var summary = "{verdict} errors={errors} unexplained={unexplained} closing={of.closing()}"
  if checked.effect is :restates(all) { summary.add(" restated={all.size}") }
  Reply { lines, summary }
}

pub fn attested(
  book: Rulebook,
  receipt: Receipt,
  later: [Frozen<Disagreement>],
  restated: List<Receipt>?,
) -> Reply {
  var listed = audited(book, later)
  listed.lines.insert(0, receipt_line(book, receipt))
  listed.summary = "filed {listed.summary}"
  if restated is some(all) {
    for each in all { listed.lines.push(receipt_line(book, each)) }
    listed.summary.add(" restated={all.size}")
  }

  listed
}

pub fn audited(book: Rulebook, reports: [Frozen<Disagreement>]) -> Reply {
  Reply {
    lines: reports.flat_map(each => disagreement_lines(book, each)),
    summary: "disagreeing={reports.size}",
  }
}

fn disagreement_lines(book: Rulebook, of: Disagreement) -> List<Text> {
  name = book.periods[of.period].name
  var lines: List<Text> = ["DISAGREES {name} version={of.version}"]
  for found in of.gone { lines.push("WAS {name} {describe(found)}") }
  for found in of.added { lines.push("NOW {name} {describe(found)}") }
  lines
}

pub fn receipts(book: Rulebook, all: [Receipt]) -> Reply {
  Reply { lines: all.map(receipt => receipt_line(book, receipt)), summary: "filings={all.size}" }
}

pub fn filing(book: Rulebook, filed: Filing) -> Reply {
  var shown = contents(book, filed.receipt.period, filed.report)
  var warnings = 0
  shown.lines += remark_lines(filed.remarks, edit warnings)
  shown.lines.push(receipt_line(book, filed.receipt))
  shown
}

// An amendment can leave a donor with a later refund and no gift, and they're listed too.
pub fn election_totals(book: Rulebook, sums: Totals) -> Reply {
  var donors = sums.given.sums.keys() + sums.refunded.sums.keys()
  donors.sort()
  donors.dedup()
  lines = donors.map(donor => {
    given = sums.given.of(donor)
    flag = if book.is_over_threshold(given) { " flagged" } else { "" }
    "DONOR {donor} given={given} refunded={sums.refunded.of(donor)}{flag}"
  })

  cash = if sums.cash is some(known) { " cash={known}" } else { "" }
  Reply { lines, summary: "donors={donors.size}{cash}" }
}

fn receipt_line(book: Rulebook, receipt: Receipt) -> Text {
  Receipt { id, period, version, filed_at, signer } = receipt
  "RECEIPT {book.periods[period].name} version={version} id={id} at={filed_at} by={signer}"
}

// `warnings` is how many the reply has numbered so far.
fn remark_lines(remarks: [Remark], edit warnings: Int) -> List<Text> {
  var lines = List<Text>()
  for remark in remarks {
    text = describe(remark.finding)
    match remark.finding.severity() {
      :error => lines.push("ERROR {text}")
      :flag => lines.push("FLAG {text}")
      :warning => {
        warnings += 1
        lines.push("WARNING {warnings} {text}")
        if remark.explanation is some(given) { lines.push("EXPLAINED {warnings} {given}") }
      }
    }
  }

  lines
}

fn describe(found: Finding) -> Text {
  match found {
    :wrong_opening(stated, carried) => "wrong_opening stated={stated} carried={carried}"
    :outside_period(schedule, row, date) => "outside_period {schedule.name} row={row} date={date}"
    :excess_refund(donor, excess) => "excess_refund {donor} excess={excess}"
    :overdrawn(cash) => "overdrawn cash={cash}"
    :over_limit(donor, net) => "over_limit {donor} net={net}"
    :undisclosed(donor) => "undisclosed {donor}"
    :crossed_threshold(donor, given) => "crossed_threshold {donor} given={given}"
    :above_threshold(donor, given) => "above_threshold {donor} given={given}"
  }
}
