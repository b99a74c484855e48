// Parses the lines that a client sends.
import ./finding { SentExplanation }
import ./money { Balance }
import ./refusal { Refusal }
import ./report { Attestation, DonorId, Schedule, ScheduleKind, SentLabel }
import ./rows

const letters = ascii_set_where(c => c is 'a'..='z' | 'A'..='Z')

pub type Request =
  | rules
  | report(period: Text, opening: Balance)
  | amend(period: Text)
  | opening(Balance)
  | schedule(Schedule)
  | rename(from: DonorId, to: DonorId)
  | restate(is_on: Bool)
  | validate
  | explain(warning: Int, explanation: SentExplanation)
  | draft
  | discard
  | attest(Attestation)
  | receipts
  | show(period: Text, version: Int?)
  | totals
  | audit
  | quota
  | quit

// Returns the token, if the line is a LOGIN.
pub fn parse_login(line: [u8]) -> Text? {
  (verb, token) = first_word(try line.utf8())
  if verb.upper_ascii() == "LOGIN" { token } else { none }
}

// Rows follow even a SCHEDULE line that's wrong, and mustn't be taken for commands.
pub fn begins_rows(line: [u8]) -> Bool {
  text = line.trim_start()
  text[..text.skip(0, letters)].equals_no_case_ascii("SCHEDULE")
}

pub fn ends_rows(line: [u8]) -> Bool { line.trim().equals_no_case_ascii("END") }

pub fn parse(line: [u8], row_lines: [List<u8>]) -> Request {
  (verb, rest) = first_word(line.utf8() else fail Refusal.not_text)
  match verb.upper_ascii() {
    "RULES" => alone(:rules, rest)
    "REPORT" => {
      (period, opening) = first_word(rest)
      :report(period, balance(opening))
    }
    "AMEND" => :amend(rest)
    "OPENING" => :opening(balance(rest))
    "SCHEDULE" => {
      kind = ScheduleKind.from_name(rest.lower_ascii()) else fail Refusal.unknown_schedule
      :schedule(rows.parse(kind, row_lines))
    }
    "RENAME" => {
      [first, second] = rest.words().list() else fail Refusal.bad_arguments
      (from, to) = (rows.donor_id(first), rows.donor_id(second))
      if from == to { fail Refusal.bad_arguments }
      :rename(from, to)
    }
    "RESTATE" => match rest.lower_ascii() {
      "on" => :restate(true)
      "off" => :restate(false)
      else => fail Refusal.bad_arguments
    }
    "VALIDATE" => alone(:validate, rest)
    "EXPLAIN" => {
      (warning, text) = first_word(rest)
      :explain(number(warning), SentExplanation.of(text) else fail Refusal.bad_explanation)
    }
    "DRAFT" => alone(:draft, rest)
    "DISCARD" => alone(:discard, rest)
    "ATTEST" => {
      (closing, name) = first_word(rest)
      :attest(Attestation {
        closing: balance(closing),
        signer: SentLabel.of(name) else fail Refusal.bad_text,
      })
    }
    "RECEIPTS" => alone(:receipts, rest)
    "SHOW" => {
      (period, version) = first_word(rest)
      :show(period, if version.is_empty() { none } else { number(version) })
    }
    "TOTALS" => alone(:totals, rest)
    "AUDIT" => alone(:audit, rest)
    "QUOTA" => alone(:quota, rest)
    "QUIT" => alone(:quit, rest)
    else => fail Refusal.unknown_command
  }
}

// Returns the first word and the rest, without the spaces around either.
fn first_word(text: Str) -> (Str, Str) {
  (word, rest) = text.trim().cut(' ')
  (word, (rest else "").trim())
}

fn alone(request: Request, rest: Str) -> Request {
  if not rest.is_empty() { fail Refusal.bad_arguments }
  request
}

fn balance(text: Str) -> Balance { money.read_balance(text) else fail Refusal.bad_balance }

fn number(text: Str) -> Int { text.to_int() else fail Refusal.bad_arguments }
