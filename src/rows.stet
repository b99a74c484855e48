// Reads and writes a schedule's rows, each of which is one line of CSV.
import csv
import time
import ./money { Amount }
import ./refusal { Refusal }
import ./report {
  Disclosure, DonorId, Payment, Report, Schedule, ScheduleKind, SentLabel, Transfer,
}

// Rows are numbered from 1.
pub data BadRow { number: Int, why: Refusal }

pub fn parse(kind: ScheduleKind, lines: [List<u8>]) -> Schedule {
  match kind {
    :contributions => :contributions(parse_each(lines, transfer))
    :refunds => :refunds(parse_each(lines, transfer))
    :spending => :spending(parse_each(lines, payment))
    :disclosures => :disclosures(parse_each(lines, disclosure))
  }
}

fn parse_each<T: Owned>(lines: [List<u8>], from_cells: fn([Text]) -> T fails Refusal) -> List<T> {
  var parsed = List<T>()
  for at, line in lines {
    row = from_cells(cells_of(line)) catch why { fail BadRow { number: at + 1, why } }
    parsed.push(row)
  }

  parsed
}

fn cells_of(line: [u8]) -> List<Text> {
  text = line.utf8() else fail Refusal.not_text
  found = csv.rows(text, ',') catch _ { fail Refusal.bad_row }
  [cells] = found else fail Refusal.bad_row
  cells.map(cell => copy cell.trim())
}

fn transfer(cells: [Text]) -> Transfer {
  [day, donor, sum] = cells else fail Refusal.bad_row
  Transfer { date: date(day), donor: donor_id(donor), amount: amount(sum) }
}

fn payment(cells: [Text]) -> Payment {
  [day, payee, sum, purpose] = cells else fail Refusal.bad_row
  Payment { date: date(day), payee: label(payee), amount: amount(sum), purpose: label(purpose) }
}

fn disclosure(cells: [Text]) -> Disclosure {
  [donor, name, address, occupation] = cells else fail Refusal.bad_row
  Disclosure {
    donor: donor_id(donor),
    name: label(name),
    address: label(address),
    occupation: label(occupation),
  }
}

fn date(cell: Str) -> time.Date { time.Date.parse(cell) else fail Refusal.bad_date }

pub fn donor_id(text: Str) -> DonorId { DonorId.of(text.lower_ascii()) else fail Refusal.bad_donor }

fn label(cell: Str) -> SentLabel { SentLabel.of(cell) else fail Refusal.bad_text }

fn amount(cell: Str) -> Amount { money.read_amount(cell) else fail Refusal.bad_amount }

// Returns one schedule's rows, in the form that `parse` reads.
pub fn write(kind: ScheduleKind, from: Report) -> List<Text> {
  match kind {
    :contributions => from.contributions.map(transfer_line)
    :refunds => from.refunds.map(transfer_line)
    :spending => from.spending.map(payment_line)
    :disclosures => from.disclosures.map(disclosure_line)
  }
}

fn transfer_line(row: Transfer) -> Text { csv_line(["{row.date}", row.donor, "{row.amount}"]) }

fn payment_line(row: Payment) -> Text {
  csv_line(["{row.date}", row.payee, "{row.amount}", row.purpose])
}

fn disclosure_line(row: Disclosure) -> Text {
  csv_line([row.donor, row.name, row.address, row.occupation])
}

fn csv_line(cells: [Text]) -> Text {
  var line = ""
  csv.add_exact_row(edit line, cells, ',', :lf)
  line.trim_suffix("\n")
}
