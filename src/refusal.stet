// Why a request was refused. The client gets "ERR", the case's name and its message.
pub table Refusal      | message: Str {
  unknown_command      | "there's no such command"
  bad_arguments        | "that command takes other arguments"
  not_text             | "a line must be UTF-8"
  line_too_long        | "a line can have at most 2048 bytes"
  too_many_rows        | "a schedule can have at most 20000 rows"
  bad_row              | "a row must be CSV, with just its schedule's columns"
  bad_date             | "a date must be a real day, written as 2026-01-31"
  bad_donor            | "a donor's id must be 1 to 64 letters, digits and hyphens"
  bad_amount           | "an amount must be 0.01 to 1000000000.00, in whole cents"
  bad_text             | "a name or other text must be 1 to 200 printable bytes, with a letter or digit"
  bad_balance          | "a balance is needed, in whole cents, such as 1250.00"
  bad_explanation      | "an explanation must be 1 to 500 bytes of printable text, with a letter or digit"
  unknown_warning      | "the last validation had no warning with that number"
  unknown_donor        | "no row of the open report has that donor's id"
  unknown_schedule     | "the schedules are contributions, refunds, spending and disclosures"
  unknown_period       | "the rulebook has no such period"
  no_draft             | "no report is open"
  draft_open           | "attest or discard the open report first"
  already_filed        | "that period has a report already, so amend it"
  earlier_missing      | "file the earlier periods first, even if they had no activity"
  not_begun            | "that period hasn't begun yet, by the date in UTC"
  not_filed            | "there's no such filing"
  not_amendment        | "only an amendment can restate later reports"
  superseded           | "another session has filed for this period, so discard this draft"
  closing_out_of_range | "the closing balance must be within 10000000000000000.00 of zero"
  not_validated        | "validate the report after its last edit"
  stale_validation     | "the committee has filed since the validation, so validate again"
  has_errors           | "correct the errors first"
  unexplained          | "explain each warning first"
  wrong_closing        | "that isn't the report's closing balance"
  over_quota           | "the committee has used up its room for amendments"
  busy                 | "the server is busy, so try again later"
  not_saved            | "the report couldn't be saved, so attest again later"
  unconfirmed          | "the report may or may not have been saved, so check RECEIPTS later"
}
