// The text of the server's replies.
import ./rulebook { Rulebook }

// A reply is sent as its lines, and then a last one of "OK" and the summary.
pub data Reply { lines: List<Text> = [], summary: Text }

pub fn rules(book: Rulebook) -> Reply {
  amounts: List<Text> = ["THRESHOLD {book.disclosure_threshold}", "LIMIT {book.contribution_limit}"]
  periods = book.periods.map(period => "PERIOD {period.name} {period.start} {period.end}")
  Reply { lines: amounts + periods, summary: book.election }
}
