// What a treasurer reports for one period.
import time
import unicode
import ./money { Amount, Balance, Usd }

// Ids are in lower case, so that a donor's total doesn't depend on how the id was typed.
pub type DonorId = Text where is_donor_id(it)

// A name, an address or a purpose.
pub type Label = Text where it.size <= 200 and is_one_line(it)

// A label as it has to be sent. Some on file wouldn't pass, and they still have to open.
pub type SentLabel = Label where has_letter_or_digit(it)

// A contribution from a donor, or a refund to one.
pub data Transfer { date: time.Date, donor: DonorId, amount: Amount }

pub data Payment { date: time.Date, payee: Label, amount: Amount, purpose: Label }

// What has to be known of a donor who is over the threshold.
pub data Disclosure { donor: DonorId, name: Label, address: Label, occupation: Label }

pub type ScheduleKind = contributions | refunds | spending | disclosures

pub type Schedule =
  | contributions(List<Transfer>)
  | refunds(List<Transfer>)
  | spending(List<Payment>)
  | disclosures(List<Disclosure>)

pub data Report {
  opening: Balance,
  contributions: List<Transfer> = [],
  refunds: List<Transfer> = [],
  spending: List<Payment> = [],
  disclosures: List<Disclosure> = [],
}

// What a treasurer states to file a report.
pub data Attestation { closing: Balance, signer: Label }

fn is_donor_id(text: Str) -> Bool {
  1 <= text.size <= 64 and text.bytes.all(c => c is 'a'..='z' | '0'..='9' | '-')
}

pub fn is_one_line(text: Str) -> Bool {
  not unicode.trim(text).is_empty() and text.char_list().all(c => not c.is_unsafe_to_print())
}

pub fn has_letter_or_digit(text: Str) -> Bool {
  for c in text.chars {
    if unicode.is_letter(c) or unicode.is_digit(c) { return true }
  }

  false
}

// A schedule replaces the one before it, so sending it twice counts nothing twice.
pub fn Report.set_schedule(edit self, take schedule: Schedule) {
  match take schedule {
    :contributions(rows) => @contributions = rows
    :refunds(rows) => @refunds = rows
    :spending(rows) => @spending = rows
    :disclosures(rows) => @disclosures = rows
  }
}

pub fn Report.row_count(self) -> Int {
  @contributions.size + @refunds.size + @spending.size + @disclosures.size
}

pub fn Report.count_rows_of(self, donor: DonorId) -> Int {
  claim result == @ids().count(id => id == donor)

  @contributions.count(row => row.donor == donor)
    + @refunds.count(row => row.donor == donor)
    + @disclosures.count(row => row.donor == donor)
}

// Every donor's id in it, once for each row.
pub spec fn Report.ids(self) -> [DonorId] {
  @contributions.map(row => row.donor)
    + @refunds.map(row => row.donor)
    + @disclosures.map(row => row.donor)
}

// Whether it's `before`, row for row, but with `to` wherever a donor's id was `from`.
pub spec fn Report.is_renaming_of(self, before: Report, from: DonorId, to: DonorId) -> Bool {
  @opening == before.opening
    and @spending == before.spending
    and @contributions == before.contributions.map(row => if row.donor == from {
      Transfer { ..row, donor: to }
    } else {
      row
    })
    and @refunds == before.refunds.map(row => if row.donor == from {
      Transfer { ..row, donor: to }
    } else {
      row
    })
    and @disclosures == before.disclosures.map(row => if row.donor == from {
      Disclosure { ..row, donor: to }
    } else {
      row
    })
}

pub fn Report.rename(edit self, from: DonorId, to: DonorId) {
  claim @is_renaming_of(old self, from, to)

  for edit row in @contributions {
    if row.donor == from { row.donor = to }
  }

  for edit row in @refunds {
    if row.donor == from { row.donor = to }
  }

  for edit row in @disclosures {
    if row.donor == from { row.donor = to }
  }
}

// The bytes in its ids and labels.
pub fn Report.text_size(self) -> Int {
  @contributions.sum(row => row.donor.size)
    + @refunds.sum(row => row.donor.size)
    + @spending.sum(row => row.payee.size + row.purpose.size)
    + @disclosures.sum(
      row => row.donor.size + row.name.size + row.address.size + row.occupation.size
    )
}

pub fn Report.raised(self) -> Usd { @contributions.sum(gift => gift.amount) }

pub fn Report.refunded(self) -> Usd { @refunds.sum(refund => refund.amount) }

pub fn Report.spent(self) -> Usd { @spending.sum(payment => payment.amount) }

pub fn Report.cash_flow(self) -> Usd { @raised() - @refunded() - @spent() }

pub fn Report.closing(self) -> Usd {
  claim result.units == @opening.units + @cents_moved()

  @opening + @cash_flow()
}

// What `cash_flow` has to come to. Claims use this, so that they don't share its mistakes.
pub spec fn Report.cents_moved(self) -> Int {
  @contributions.sum(gift => gift.amount.units)
    - @refunds.sum(refund => refund.amount.units)
    - @spending.sum(payment => payment.amount.units)
}
