// What the tests of several modules share.
import json
import time
import ./finding { Remark }
import ./history { Filing, Receipt }
import ./money { Amount }
import ./report { Disclosure, DonorId, Payment, Report, Transfer }
import ./rulebook { Rulebook }

// Four quarters of 2026, with a threshold of 200.00 and a limit of 1000.00.
pub const rulebook_json: Str = embed "../demo/rulebook.json"

pub fn sample_rulebook() -> Rulebook {
  json.try_decode<Rulebook>(rulebook_json) else panic("the demo's rulebook is valid")
}

pub fn date(text: Str) -> time.Date { time.Date.parse(text) else panic("that's a date") }

// A gift or a refund in the first quarter.
pub fn transfer(donor: DonorId, amount: Amount) -> Transfer {
  Transfer { date: date("2026-02-01"), donor, amount }
}

pub fn payment(amount: Amount) -> Payment {
  Payment { date: date("2026-02-01"), payee: "Dover Print", amount, purpose: "signs" }
}

pub fn disclosure(donor: DonorId) -> Disclosure {
  Disclosure { donor, name: "A. Donor", address: "4 Elm St", occupation: "nurse" }
}

// An original, which nothing has checked.
pub fn filing(
  period: Size,
  take report: Report,
  take remarks: List<Remark> = [],
) -> Frozen<Filing> {
  receipt = Receipt { id: "id", period, version: 1, filed_at: Moment.epoch(), signer: "Pat" }
  Frozen.of(Filing { receipt, report, remarks })
}
