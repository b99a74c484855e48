// A report that a session is working on.
import ./money { Balance }
import ./report { Report, Schedule }

pub type Draft {
  pub readonly period: Size,  // Its position in the rulebook.
  pub readonly report: Report,
}

pub fn Draft.new(period: Size, opening: Balance) -> Draft {
  Draft { period, report: Report { opening } }
}

pub fn Draft.set_opening(edit self, opening: Balance) { @report.opening = opening }

pub fn Draft.set_schedule(edit self, take schedule: Schedule) { @report.set_schedule(schedule) }
