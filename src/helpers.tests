// What the tests of several modules share.
import json
import ./rulebook { Rulebook }

// Four quarters of 2026, with a threshold of 200.00 and a limit of 1000.00.
pub const rulebook_json: Str = embed "../demo/rulebook.json"

pub fn sample_rulebook() -> Rulebook {
  json.try_decode<Rulebook>(rulebook_json) else panic("the demo's rulebook is valid")
}
