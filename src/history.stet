// What one committee has on file.
import tasks
import ./finding { Explanation, Explanations, Remark, Subject }
import ./report { DonorId, Label, Report }
import ./totals { cents_of, Totals }

// The period is a position in the rulebook. An original is version 1.
pub data Receipt { id: Text, period: Size, version: Int, filed_at: Moment, signer: Label }

// An attested report, with what its validation found. It never changes.
pub data Filing { receipt: Receipt, report: Report, remarks: List<Remark> }

// Whether `given` was filed with just that warning, or is none because nothing was.
pub spec fn Filing.answers(self, about: Subject, given: Explanation?) -> Bool {
  if about.period != @receipt.period { return given is none }
  match given {
    some(_) => @remarks.has(Remark { finding: about.finding, explanation: given })
    none => every remark in @remarks {
      remark.finding != about.finding or remark.explanation is none
    }
  }
}

pub fn Filing.explanations(self) -> Explanations {
  claim every about: Subject { @answers(about, result.get(about)) }

  var filed = Explanations()
  for remark in @remarks {
    if remark.explanation is some(given) {
      filed[Subject { period: @receipt.period, finding: remark.finding }] = given
    }
  }

  filed
}

pub spec fn reports_of(filings: [Frozen<Filing>]) -> [Report] {
  filings.map(filing => filing.report)
}

// Whether the `later` filings are for the periods that come straight after the `earlier` reports.
pub spec fn are_next_periods(earlier: [Report], later: [Frozen<Filing>]) -> Bool {
  every at, filed in later { filed.receipt.period == earlier.size + at }
}

pub data History {
  revision: Size = 0,                  // How many filings the committee has made.
  current: List<Frozen<Filing>> = [],  // The latest version for each period, from the first.
} where every at in 0..current.size { current[at].receipt.period == at }

// Returns 0 if the period has no report yet.
pub fn History.version_of(self, period: Size) -> Int {
  @current.get(period)?.receipt.version else 0
}

// The reports up to the end of that period, if `next` is filed for it.
pub spec fn History.reports_through(self, period: Size, next: Report) -> [Report] {
  reports_of(@current[..min(period, @current.size)]) + [next]
}

pub spec fn History.following(self, period: Size) -> [Frozen<Filing>] {
  @current[min(period + 1, @current.size)..]
}

pub fn History.after(self, period: Size) -> List<Frozen<Filing>> {
  copy @current[min(period + 1, @current.size)..]
}

// How many rows of a period's latest version have a donor's id.
pub data Mention { period: Size, rows: Int }

pub fn History.mentions_outside(self, edited: Size, donor: DonorId) -> List<Mention> {
  // It has every other report with that id and no more, once each and in order.
  claim every period, filed in @current {
    result.any(each => each.period == period)
      == (period != edited and filed.report.ids().has(donor))
  }

  claim every at in 1..result.size { result[at - 1].period < result[at].period }
  claim every each in result {
    @current.get(each.period) is some(filed)
      and each.rows == filed.report.ids().count(id => id == donor)
  }

  var found = List<Mention>()
  for period, filed in @current {
    if period == edited { continue }
    rows = filed.report.count_rows_of(donor)
    if rows > 0 { found.push(Mention { period, rows }) }

    // There may be millions of rows, and other sessions mustn't have to wait for them all.
    _ = tasks.yield_now()
  }

  found
}

pub fn History.totals_before(self, period: Size) -> Totals {
  require period <= @current.size

  // The totals count each earlier period's current report, once and in order, and nothing else.
  claim result.counted == reports_of(@current[..period])

  // A donor's total is their gifts in the current reports, each counted once.
  claim every donor: DonorId {
    result.given.of(donor).units
      == @current[..period].sum(filing => cents_of(donor, filing.report.contributions))
  }

  var sums = Totals()
  for filing in @current[..period] { sums.add(filing.report) }
  sums
}
