// The scenes name a refusal by its case, so they wouldn't notice if one were renamed.
test "the codes that clients match on keep their spelling" {
  expect Refusal.all.map(why => copy why.name) == [
    "unknown_command", "bad_arguments", "not_text", "line_too_long", "too_many_rows", "bad_row",
    "bad_date", "bad_donor", "bad_amount", "bad_text", "bad_balance", "bad_explanation",
    "unknown_warning", "unknown_donor", "unknown_schedule", "unknown_period", "no_draft",
    "draft_open", "already_filed", "earlier_missing", "not_begun", "not_filed", "not_amendment",
    "superseded", "closing_out_of_range", "not_validated", "stale_validation", "has_errors",
    "unexplained", "wrong_closing", "over_quota", "busy", "not_saved", "unconfirmed",
  ]
}
