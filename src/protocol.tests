import unicode

// Returns why a request is refused, if it is. Any lines after its first are rows.
fn refusal_of(request: Str) -> Refusal? {
  lines = request.split('\n').map(line => copy line.bytes)
  _ = parse(lines[0], lines[1..]) catch e {
    return match e {
      Refusal(why) => why
      rows.BadRow(row) => row.why
    }
  }

  none
}

// Every place where a treasurer writes free text, which goes in place of the `_`.
const blanks: List<Text> = [
  "ATTEST 0 _",
  "EXPLAIN 1 _",
  "SCHEDULE spending\n2026-01-15,_,5,signs",
  "SCHEDULE spending\n2026-01-15,Dover Print,5,_",
  "SCHEDULE disclosures\nann,_,4 Elm St,nurse",
  "SCHEDULE disclosures\nann,Ann Lee,_,nurse",
  "SCHEDULE disclosures\nann,Ann Lee,4 Elm St,_",
]

fn check_everywhere(text: Str, is_accepted: Bool) {
  for blank in blanks {
    why: Refusal = if blank.starts_with("EXPLAIN") { :bad_explanation } else { :bad_text }
    expect refusal_of(blank.replace("_", text)) == if is_accepted { none } else { some(why) }
  }
}

// The others are refused anyway, or mean something in CSV.
type Printable = Char where not it.is_unsafe_to_print() and it is not ',' | '"'
type Typed = List<Printable> where it.size <= 4

test "text is accepted just if it has a letter or a decimal digit" (typed: Typed) {
  categories = typed.map(c => copy unicode.category(c).label)
  check_everywhere(
    typed.map(c => "{c}").join(""),
    categories.any(category => category.starts_with("L") or category == "Nd"),
  )
}

test "any script will do, but marks, symbols and other numbers won't" {
  for text in ["李", "ß", "٣", "ʰ", "-7-", "\u{200b}a"] { check_everywhere(text, true) }
  for text in ["\u{200b}", "\u{301}", "\u{2800}", "½", "Ⅳ", "²", "🙂", "- -"] {
    check_everywhere(text, false)
  }
}
