// The stored data, and the rules that every change to it has to follow.
part state_proofs

import server/saved_state
import server/store
import ./audit { Disagreement }
import ./draft { Draft }
import ./finding { are_settled }
import ./history { Filing, History, Receipt, reports_of }
import ./quota { Quota }
import ./refusal { Refusal }
import ./report { Attestation }
import ./restatement { has_same_rows, Restatement }
import ./rulebook { Rulebook }

// The committee, the period and the version.
type FilingKey = (Text, Int, Int)

pub type State {
  pub readonly adopted: Rulebook? = none,
  filings: store.Table<FilingKey, Frozen<Filing>> = store.Table(),
}

pub State is store.Tables

pub const database = saved_state.Database<State>.new()

pub State is saved_state.Stored {
  fn rules(before: State, after: State, edit tx: saved_state.Tx) {
    filings_are_fixed = after.filings.all_old_rows(before.filings, _ => false)
    kept_filings = tx.keeps_rule("a filing is never changed or removed", filings_are_fixed)
    proved require kept_filings

    if not tx.skips_proof {
      proved require if before.is_in_order() { after.is_in_order() }

      // No change, even one that's added later, files an error or an unexplained warning.
      proved require every key: FilingKey {
        if before.filings.row(key) is none and after.filings.row(key) is some(added) {
          are_settled(added.remarks)
        }
      }

      // Nor does any change the name or the dates of a period that has a filing.
      proved require every key: FilingKey {
        if before.filings.row(key) is not none and before.adopted is some(earlier) {
          after.adopted is some(book) and book.periods.get(key.1) == earlier.periods.get(key.1)
        }
      }

      // A committee's filings can't change while its revision stays the same, so the history that a
      // draft was validated against is current for as long as its revision is.
      proved require every committee: Text {
        before.filings.count_in(:under(committee)) < after.filings.count_in(:under(committee))
          or after.has_same_filings(before, committee)
      }
    }
  }
}

// Each committee's periods and each period's versions have no gaps, and match their receipts.
spec fn State.is_in_order(self) -> Bool {
  every committee: Text, period: Int, version: Int {
    if @filings.row((committee, period, version)) is some(filed) {
      filed.receipt.period == period
        and filed.receipt.version == version
        and 1 <= version <= @filings.count_in(:under((committee, period)))
        and every earlier in 0..period { @filings.row((committee, earlier, 1)) is not none }
    } else {
      not (1 <= version <= @filings.count_in(:under((committee, period))))
    }
  }
}

spec fn State.has_same_filings(self, other: State, committee: Str) -> Bool {
  @filings.count_in(:under(committee)) == other.filings.count_in(:under(committee))
    and every period: Int, version: Int {
      @filings.row((committee, period, version)) == other.filings.row((committee, period, version))
    }
}

pub proof fn new_state_is_in_order() { claim State {}.is_in_order() }

// Returns false if the rulebook would change the rules that reports have been filed under.
pub fn State.adopt(edit self, rules: Rulebook) -> Bool {
  // It's refused just if that would happen to some report, whichever committee filed it.
  claim result == every key: FilingKey {
    if (old self).filings.row(key) is not none {
      old @adopted is some(earlier)
        and rules.periods.get(key.1) == earlier.periods.get(key.1)
        and rules.election == earlier.election
        and rules.disclosure_threshold == earlier.disclosure_threshold
        and rules.contribution_limit == earlier.contribution_limit
    }
  }

  claim if result { @adopted == rules } else { identical(self, old self) }

  filed = @filings.all().keys()
  if filed.any(key => not rules.keeps_rules_for(key.1, @rulebook())) { return false }
  @adopted = rules
  true
}

pub fn State.rulebook(self) -> Rulebook {
  @adopted else panic("main adopts a rulebook before it listens")
}

pub spec fn State.has_filings_of(self, committee: Str) -> Bool {
  any key: FilingKey { key.0 == committee and @filings.row(key) is not none }
}

// Those that have filed, in order.
pub fn State.committees(self) -> List<Text> {
  claim every name: Text { result.has(name) == @has_filings_of(name) }

  var names = @filings.all().keys().map(key => copy key.0)
  names.dedup()
  names
}

pub data Acceptance {
  receipt: Receipt,
  later: List<Frozen<Disagreement>>,  // The later reports that now disagree.
  restated: List<Receipt>?,           // It's none if restating was off.
}

// This is the only way to add a filing. It checks the draft in the change that saves it, so two
// sessions can't both file on the strength of the same history. `ids` has one for each receipt.
pub fn State.file(
  edit self,
  committee: Str,
  ready: Draft,
  by: Attestation,
  ids: [Text],
  now: Moment,
  limit: Quota,
) -> Acceptance {
  spec key = (committee, ready.period, ready.version)
  spec restating = ready.restatements()
  require ids.size == ready.filing_count()

  // A draft is only filed if it has a validation, and the committee has filed nothing since.
  claim if succeeds {
    ready.validation is some(last)
      and last.revision == (old self).filings.count_in(:under(committee))
      and by.closing.units == ready.report.opening.units + ready.report.cents_moved()
  }

  // What's stored is the validated report, with its remarks and the receipt that's returned.
  claim if succeeds {
    ready.validation is some(last)
      and @filings.row(key) is some(stored)
      and stored.report == ready.report
      and stored.remarks == last.remarks
      and stored.receipt == result.receipt
      and result.later == if last.effect is :upsets(listed) { listed } else { [] }
  }

  claim if succeeds {
    result.receipt == Receipt {
      id: ids[0],
      period: ready.period,
      version: ready.version,
      filed_at: now,
      signer: by.signer,
    }
  }

  // No report is stored with an error, or with a warning that isn't explained.
  claim if succeeds {
    @filings.row(key) is some(stored)
      and are_settled(stored.remarks)
      and every each in restating { are_settled(each.remarks) }
  }

  // Each restatement is stored with it as validated, with the same time and signer.
  claim if succeeds {
    (result.restated is not none) == ready.is_restating
      and if result.restated is some(receipts) {
        @has_restatements(committee, restating, receipts)
          and are_receipts(receipts, restating, result.receipt, ids[1..])
      }
  }

  // It adds just those filings, which make the committee's other validations stale, and changes no
  // other.
  claim if succeeds {
    (old self).filings.row(key) is none
      and (old self).lacks(committee, restating)
      and @has_filed(old self, committee, ready)
      and @has_gained(old self, committee, 1 + restating.size)
      and @adopted == old @adopted
  }

  claim if fails { identical(self, old self) }
  claim if (old self).is_in_order() { @is_in_order() }

  // The quota refuses only what a validation is told that it would, and lets none of that through.
  claim if fails :over_quota {
    ready.validation is some(last) and (old self).is_over_quota(committee, ready, last, limit)
  }

  claim if succeeds {
    ready.validation is some(last) and not (old self).is_over_quota(committee, ready, last, limit)
  }

  // A cleared draft that's next in line is accepted, unless it's an amendment over the quota.
  claim if ready.clearance((old self).revision(committee), by.closing) succeeds
      and (old self).is_next(committee, ready.period, ready.version)
      and every each in restating { (old self).is_next(committee, each.period(), each.version) } {
    succeeds
      or (ready.version > 1
        and fails :over_quota
        and ready.validation is some(last)
        and (old self).quota_used(committee) + quota.charge_before_last(ready.report, last) >= limit
        and (restating.size > 0 or (old self).quota_used(committee) >= limit))
  }

  checked = ready.clearance(@revision(committee), by.closing)
  restatements = ready.restatements()
  @check_next(committee, ready.period, ready.version)
  for each in restatements { @check_next(committee, each.period(), each.version) }
  if @is_over_quota(committee, ready, checked, limit) { fail Refusal.over_quota }

  receipt = Receipt {
    id: ids[0],
    period: ready.period,
    version: ready.version,
    filed_at: now,
    signer: by.signer,
  }

  @add(committee, Filing { receipt, report: ready.report, remarks: checked.remarks })
  if checked.effect is :upsets(later) { return Acceptance { receipt, later, restated: none } }

  Acceptance {
    receipt,
    later: [],
    restated: @add_restatements(committee, restatements, receipt, ids[1..]),
  }
}

fn State.check_next(self, committee: Str, period: Size, version: Int) {
  claim succeeds == @is_next(committee, period, version)

  if version != @versions(committee, period) + 1 { fail Refusal.superseded }
  if period > 0 and @versions(committee, period - 1) == 0 { fail Refusal.earlier_missing }
}

fn State.add(edit self, committee: Str, take filing: Filing) {
  spec key = (committee, old filing.receipt.period, old filing.receipt.version)
  proved require @is_next(committee, filing.receipt.period, filing.receipt.version)
  claim (old self).filings.row(key) is none
    and @filings.row(key) is some(stored)
    and stored.value == old filing
  claim @filings.differs_only_at(old @filings, key) and @adopted == old @adopted
  claim @has_gained(old self, committee, 1)
  claim if (old self).is_in_order() { @is_in_order() }

  // Only this period has gained a version.
  claim every other: Text, period: Int {
    @filings.count_in(:under((other, period)))
      == (old self).filings.count_in(:under((other, period)))
        + Int(other == committee and period == key.1)
  }

  @filings.insert((committee, filing.receipt.period, filing.receipt.version), Frozen.of(filing))
}

// Their receipts have the time and the signer of `first`, which is the amendment's.
fn State.add_restatements(
  edit self,
  committee: Str,
  restated: [Frozen<Restatement>],
  first: Receipt,
  ids: [Text],
) -> List<Receipt> {
  proved require restatement.are_in_order(restated)
  proved require every each in restated { @is_next(committee, each.period(), each.version) }
  claim @has_restatements(committee, restated, result)
    and are_receipts(result, restated, first, ids)
  claim (old self).lacks(committee, restated)
  claim every key: FilingKey {
    is_key_of(key, committee, restated) or @filings.row(key) == (old self).filings.row(key)
  }

  claim @has_gained(old self, committee, restated.size) and @adopted == old @adopted
  claim if (old self).is_in_order() { @is_in_order() }

  var receipts = List<Receipt>()
  for at, each in restated {
    invariant every key: FilingKey {
      is_key_of(key, committee, restated[..at]) or @filings.row(key) == (old self).filings.row(key)
    }

    invariant every left in at..restated.size {
      @is_next(committee, restated[left].period(), restated[left].version)
    }

    receipt = Receipt { ..first, id: ids[at], period: each.period(), version: each.version }
    @add(committee, Filing { receipt, report: each.report(), remarks: each.remarks })
    receipts.push(receipt)
  }

  receipts
}

// Whether this has the draft's report and its restatements, and is otherwise as it was `before`.
spec fn State.has_filed(self, before: State, committee: Str, ready: Draft) -> Bool {
  key = (committee, ready.period, ready.version)
  @filings.row(key)?.report == ready.report
    and every each in ready.restatements() {
      @filings.row((committee, each.period(), each.version)) is some(stored)
        and each.is_filed_as(stored)
    }
    and every other: FilingKey {
      other == key
        or is_key_of(other, committee, ready.restatements())
        or @filings.row(other) == before.filings.row(other)
    }
}

// Whether the committee has that many more filings than `before`, and no other has any more.
spec fn State.has_gained(self, before: State, committee: Str, count: Int) -> Bool {
  every each: Text {
    @filings.count_in(:under(each))
      == before.filings.count_in(:under(each)) + if each == committee { count } else { 0 }
  }
}

spec fn is_key_of(key: FilingKey, committee: Str, restated: [Frozen<Restatement>]) -> Bool {
  key.0 == committee and restated.any(each => key.1 == each.period() and key.2 == each.version)
}

spec fn State.lacks(self, committee: Str, restated: [Frozen<Restatement>]) -> Bool {
  every each in restated {
    @filings.row((committee, each.period(), each.version)) is none
  }
}

spec fn State.has_restatements(
  self,
  committee: Str,
  restated: [Frozen<Restatement>],
  receipts: [Receipt],
) -> Bool {
  receipts.size == restated.size and every at, each in restated {
    @filings.row((committee, each.period(), each.version)) is some(stored)
      and stored.receipt == receipts[at]
      and each.is_filed_as(stored)
  }
}

spec fn are_receipts(
  receipts: [Receipt],
  restated: [Frozen<Restatement>],
  first: Receipt,
  ids: [Text],
) -> Bool {
  receipts.size == restated.size and every at, receipt in receipts {
    ids.get(at) == receipt.id
      and receipt.period == restated[at].period()
      and receipt.version == restated[at].version
      and receipt.filed_at == first.filed_at
      and receipt.signer == first.signer
  }
}

spec fn State.is_next(self, committee: Str, period: Int, version: Int) -> Bool {
  version == @filings.count_in(:under((committee, period))) + 1
    and (period == 0 or @filings.count_in(:under((committee, period - 1))) > 0)
}

fn State.revision(self, committee: Str) -> Size { @filings.count_under(committee) }

fn State.versions(self, committee: Str, period: Int) -> Int {
  @filings.count_under((committee, period))
}

pub fn State.quota_used(self, committee: Str) -> Int {
  quota.used_by(@filings.all().under(committee).values())
}

// `checked` is the draft's validation. An original has no quota.
pub fn State.is_over_quota(
  self,
  committee: Str,
  ready: Draft,
  checked: Validation,
  limit: Quota,
) -> Bool {
  proved require ready.validation == checked

  ready.version > 1 and quota.is_over(limit, @quota_used(committee), ready.report, checked)
}

// Whether this is the committee's filing for that period, and no amendment has replaced it.
spec fn State.is_latest(self, committee: Str, period: Int, filed: Frozen<Filing>) -> Bool {
  @filings.row((committee, period, filed.receipt.version)) == filed and every version: Int {
    version <= filed.receipt.version or @filings.row((committee, period, version)) is none
  }
}

// Whether `filed` has the latest version for every period that the committee has reported on.
spec fn State.has_latest(self, committee: Str, filed: History) -> Bool {
  every period, each in filed.current { @is_latest(committee, period, each) }
    and every period: Int, version: Int {
      0 <= period < filed.current.size or @filings.row((committee, period, version)) is none
    }
}

// Every total starts here, so this is the one place that picks which version counts.
pub fn State.history(self, committee: Str) -> History {
  claim result.revision == @filings.count_in(:under(committee))
  claim if @is_in_order() { @has_latest(committee, result) }

  var current = List<Frozen<Filing>>()
  while @filing(committee, current.size, none) is some(latest) {
    invariant if @is_in_order() {
      every period, filed in current { @is_latest(committee, period, filed) }
    }

    current.push(latest)
  }

  History { revision: @revision(committee), current }
}

// With no version, it returns the latest.
pub fn State.filing(self, committee: Str, period: Size, version: Int?) -> Frozen<Filing>? {
  claim if version is some(asked) { result == @filings.row((committee, period, asked)) }
  claim if version is none and @is_in_order() {
    match result {
      some(filed) => @is_latest(committee, period, filed)
      none => every each: Int { @filings.row((committee, period, each)) is none }
    }
  }

  @filings.get((committee, period, version else @versions(committee, period)))
}

// They're in order of period, and then of version.
pub fn State.receipts(self, committee: Str) -> List<Receipt> {
  // They're all of the committee's own, and none of anyone else's.
  claim every receipt in result {
    any row in @filings.entries() { row.0.0 == committee and row.1.receipt == receipt }
  }

  claim every period: Int, version: Int {
    if @filings.row((committee, period, version)) is some(filed) { result.has(filed.receipt) }
  }

  @filings.all().under(committee).values().map(filed => filed.receipt)
}
