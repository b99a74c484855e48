// Parses the lines that a client sends.
import ./refusal { Refusal }

pub type Request = rules | quit

// Returns the token, if the line is a LOGIN.
pub fn parse_login(line: [u8]) -> Text? {
  (verb, token) = first_word(try line.utf8())
  if verb.upper_ascii() == "LOGIN" { token } else { none }
}

pub fn parse(line: [u8]) -> Request {
  (verb, rest) = first_word(line.utf8() else fail Refusal.not_text)
  match verb.upper_ascii() {
    "RULES" => alone(:rules, rest)
    "QUIT" => alone(:quit, rest)
    else => fail Refusal.unknown_command
  }
}

// Returns the first word and the rest, without the spaces around either.
fn first_word(text: Str) -> (Str, Str) {
  (word, rest) = text.trim().cut(' ')
  (word, (rest else "").trim())
}

fn alone(request: Request, rest: Str) -> Request {
  if not rest.is_empty() { fail Refusal.bad_arguments }
  request
}
