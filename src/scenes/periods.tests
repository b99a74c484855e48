// Periods that haven't begun.
import server/scenarios { checkpoint, move_clock, wait }
import ../helpers { date }
import ../rulebook { Period }
import ./steps/operator { restart, Setup, with_periods, with_server }
import ./steps/treasurer { enter, expect_refused, file_empty, log_in, send }

with scenarios

// Scenes begin just after 09:00 UTC on 2027-03-01, so C starts tomorrow.
fn around_today(last_day: Str) -> Setup {
  with_periods([
    Period { name: "A", start: date("2027-02-01"), end: date("2027-02-28") },
    Period { name: "B", start: date("2027-03-01"), end: date("2027-03-01") },
    Period { name: "C", start: date("2027-03-02"), end: date(last_day) },
  ])
}

test "a period can't be filed until it has begun, so until then the operator can correct it" {
  with_server(() => {
    restart(around_today("2027-03-31"))
    log_in("a")
    expect_refused("a", ["REPORT C 0"], :earlier_missing)
    file_empty("a", ["A", "B"])
    expect_refused("a", ["REPORT C 0"], :not_begun)
    expect_refused("a", ["DRAFT"], :no_draft)
    expect_refused("a", ["REPORT C"], :bad_balance)
    enter("a", ["AMEND B"])
    expect_refused("a", ["REPORT C 0"], :draft_open)

    restart(around_today("2027-04-30"))
    log_in("b")
    expect send("b", "RULES").contains("PERIOD C 2027-03-02 2027-04-30")
    move_clock(date("2027-03-02").start_of_day() - Moment.from_ms(checkpoint().at) - 1s)
    expect_refused("b", ["REPORT C 0"], :not_begun)
    wait(1s)
    file_empty("b", ["C"])
  })
}
