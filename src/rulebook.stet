// The regulator's rules for one election.
import json { Json }
import time
import ./money { Amount, Usd }
import ./report { is_one_line }

const max_periods = 120  // Monthly reports for ten years.

pub type PeriodName = Text where is_word(it), "must be 1 to 32 visible ASCII characters"
type ElectionName = Text where is_one_line(it), "must be one line of text"
type Threshold = Usd where it >= 0

// Both days are included.
pub data Period { name: PeriodName, start: time.Date, end: time.Date }
  where start <= end, "can't end before it starts"

type Periods = List<Period>
  where is_calendar(it), "must be 1 to 120 periods with different names, and no gaps or overlaps"

pub data Rulebook {
  election: ElectionName,
  disclosure_threshold: Threshold,
  contribution_limit: Amount,
  periods: Periods,
}

pub Rulebook is Json

fn is_word(text: Str) -> Bool { 1 <= text.size <= 32 and text.bytes.all(c => c is '!'..='~') }

fn is_calendar(periods: [Period]) -> Bool {
  for at in 1..periods.size {
    if periods[at - 1].end.plus_days(1) != periods[at].start { return false }
    if periods[..at].any(earlier => earlier.name == periods[at].name) { return false }
  }

  1 <= periods.size <= max_periods
}

pub fn Rulebook.is_over_threshold(self, given: Usd) -> Bool { given > @disclosure_threshold }

// Whether a report for the period at that position has the same rules here as in `earlier`.
pub fn Rulebook.keeps_rules_for(self, period: Int, earlier: Rulebook) -> Bool {
  @periods.get(period) == earlier.periods.get(period)
    and @election == earlier.election
    and @disclosure_threshold == earlier.disclosure_threshold
    and @contribution_limit == earlier.contribution_limit
}
