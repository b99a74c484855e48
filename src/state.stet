// The stored data, and the rules that every change to it has to follow.
import server/saved_state
import server/store
import ./audit { Disagreement }
import ./draft { Draft }
import ./history { Filing, History, Receipt }
import ./money { Balance }
import ./refusal { Refusal }
import ./report { Label }
import ./rulebook { Rulebook }

// Nothing is ever removed, so without a quota one committee could fill the store by amending.
const max_amended_lines = 2_000_000
const min_lines_per_filing = 100

// The committee, the period and the version.
type FilingKey = (Text, Int, Int)

pub type State {
  pub readonly adopted: Rulebook? = none,
  filings: store.Table<FilingKey, Frozen<Filing>> = store.Table(),
}

pub State is store.Tables

pub const database = saved_state.Database<State>.new()

pub State is saved_state.Stored {
  fn rules(before: State, after: State, edit tx: saved_state.Tx) {
    filings_are_fixed = after.filings.all_old_rows(before.filings, _ => false)
    tx.guard_rule("a filing is never changed or removed", filings_are_fixed)
  }
}

// Returns false if the rulebook would change the rules that reports have been filed under.
pub fn State.adopt(edit self, rules: Rulebook) -> Bool {
  if @filings.size() > 0 and not rules.extends(@rulebook()) { return false }
  @adopted = rules
  true
}

pub fn State.rulebook(self) -> Rulebook {
  @adopted else panic("main adopts a rulebook before it listens")
}

pub data Attestation { closing: Balance, signer: Label }
pub data Acceptance { receipt: Receipt, later: List<Disagreement> }

// This is the only way to add a filing. It checks the draft in the change that saves it, so two
// sessions can't both file on the strength of the same history.
pub fn State.file(
  edit self,
  committee: Str,
  ready: Draft,
  by: Attestation,
  id: Str,
  now: Moment,
) -> Acceptance {
  claim if succeeds { Draft.clearance(ready, _, _) returned _ }

  validation = ready.clearance(@revision(committee), by.closing)
  if ready.version > 1 and @amended_lines(committee) >= max_amended_lines {
    fail Refusal.over_quota
  }

  receipt = Receipt {
    id,
    period: ready.period,
    version: ready.version,
    filed_at: now,
    signer: by.signer,
  }

  filing = Filing { receipt, report: ready.report, remarks: validation.remarks }
  @filings.insert((committee, ready.period, ready.version), Frozen.of(filing))
  Acceptance { receipt, later: validation.later }
}

fn State.revision(self, committee: Str) -> Size { @filings.count_under(committee) }

fn State.amended_lines(self, committee: Str) -> Int {
  amendments = @filings.all().under(committee).values().filter(filed => filed.receipt.version > 1)
  amendments.sum(filed => max(filed.report.row_count() + filed.remarks.size, min_lines_per_filing))
}

// Every total starts here, so this is the one place that picks which version counts.
pub fn State.history(self, committee: Str) -> History {
  var current = List<Frozen<Filing>>()
  while @filing(committee, current.size, none) is some(latest) { current.push(latest) }
  History { revision: @revision(committee), current }
}

// With no version, it returns the latest.
pub fn State.filing(self, committee: Str, period: Size, version: Int?) -> Frozen<Filing>? {
  @filings.get((committee, period, version else @filings.count_under((committee, period))))
}

// They're in order of period, and then of version.
pub fn State.receipts(self, committee: Str) -> List<Receipt> {
  @filings.all().under(committee).map(row => row.value().receipt)
}
