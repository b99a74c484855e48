// Why a request was refused. The client gets "ERR", the case's name and its message.
pub table Refusal | message: Str {
  unknown_command | "there's no such command"
  bad_arguments   | "that command takes other arguments"
  not_text        | "a line must be UTF-8"
  bad_row         | "a row must be CSV, with just its schedule's columns"
  bad_date        | "a date must be a real day, written as 2026-01-31"
  bad_donor       | "a donor's id must be 1 to 64 letters, digits and hyphens"
  bad_amount      | "an amount must be 0.01 to 1000000000.00, in whole cents"
  bad_text        | "a name, address, occupation or purpose must be 1 to 200 bytes of printable text"
}
