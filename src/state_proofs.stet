// Proves what restating does to a committee's history, from what `State.file` claims of its rows.
part of state

import ./validation { Validation }

// If a draft was validated against the latest filings, and is filed with restating on, then in the
// history that's read `now`, no later report disagrees, and none has other rows.
pub proof fn restating_does_no_harm(
  before: State,
  after: State,
  committee: Str,
  ready: Draft,
  last: Validation,
  now: History,
) {
  require ready.is_restating, ready.validation == last
  require before.has_latest(committee, last.filed), after.has_filed(before, committee, ready)
  require after.has_latest(committee, now)
  claim now.current.size == last.filed.current.size
  claim every period in ready.period + 1..now.current.size {
    audit.agrees(last.book, reports_of(now.current[..period]), now.current[period])
      and has_same_rows(now.current[period].report, last.filed.current[period].report)
  }

  then = last.filed
  earlier = then.reports_through(ready.period, ready.report)
  restated = ready.restatements()

  keeps_periods(before, after, committee, ready, then, now)
  prove every period in 0..now.current.size {
    is_successor(now.current[period], then.current[period], ready)
  }

  prove now.current[ready.period].report == ready.report
  prove reports_of(now.current[..ready.period + 1]) == earlier
  restatement.leaves_all_in_step(
    restated,
    last.book,
    earlier,
    then.following(ready.period),
    now.following(ready.period),
  )
  prove every period in ready.period + 1..now.current.size {
    reports_of(now.current[..period])
      == earlier + reports_of(now.following(ready.period)[..period - ready.period - 1])
  }
}

// Whether the draft and its restatements are each the next version of a period in `filed`.
spec fn are_next_versions(ready: Draft, filed: History) -> Bool {
  ready.period < filed.current.size
    and ready.version == filed.current[ready.period].receipt.version + 1
    and every each in ready.restatements() {
      ready.period < each.period() < filed.current.size
        and each.version == filed.current[each.period()].receipt.version + 1
    }
}

// Whether `latest` is what the period of `previous` has once the draft is filed.
spec fn is_successor(latest: Frozen<Filing>, previous: Frozen<Filing>, ready: Draft) -> Bool {
  period = previous.receipt.period
  if period == ready.period { return latest.report == ready.report }
  if ready.restatements().any(each => each.period() == period) {
    ready.restatements().any(each => each.period() == period and each.is_filed_as(latest))
  } else {
    latest == previous
  }
}

proof fn keeps_periods(
  before: State,
  after: State,
  committee: Str,
  ready: Draft,
  then: History,
  now: History,
) {
  require are_next_versions(ready, then), after.has_filed(before, committee, ready)
  require before.has_latest(committee, then), after.has_latest(committee, now)
  claim now.current.size == then.current.size
}
