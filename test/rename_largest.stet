// Renames donors in the largest reports, through the built server.
import ./client {
  alone, ask, expect_reply, file_widest, first_day, max_rows, run_server, send_rows,
}

fn main() {
  run_server("renamed", _ => alone(:ames, desk => {
    // All 40,000 warnings are explained, and have to stay so.
    file_widest(edit desk, max_rows)
    _ = ask(edit desk, "AMEND Q1")
    _ = ask(edit desk, "VALIDATE")
    for row in 0..100 {
      expect_reply(edit desk, "RENAME {row.zero_pad(64)} donor-{row}", "OK renamed rows=2")
    }

    expect_reply(edit desk, "VALIDATE", "OK ready errors=0 unexplained=0 closing=0.00")
    expect_reply(edit desk, "ATTEST 0 Lou", "OK filed disagreeing=0")

    // One donor has every row, and goes from the shortest id to the longest.
    _ = ask(edit desk, "REPORT Q2 0")
    for schedule in ["contributions", "refunds"] {
      send_rows(edit desk, max_rows, schedule, _ => "{first_day(2)},a,1")
    }

    send_rows(edit desk, max_rows, "disclosures", _ => "a,Ann Lee,4 Elm St,nurse")
    longest = "a".repeat(64)
    expect_reply(edit desk, "RENAME a {longest}", "OK renamed rows={3 * max_rows}")
    if ask(edit desk, "DRAFT").count(line => line.contains(longest)) != 3 * max_rows {
      panic("a row kept the old id")
    }

    // Once that's filed, another period's rename has all of those rows to count.
    _ = ask(edit desk, "VALIDATE")
    _ = ask(edit desk, "ATTEST 0 Lou")
    _ = ask(edit desk, "REPORT Q3 0")
    send_rows(edit desk, 1, "contributions", _ => "{first_day(3)},{longest},1")
    renamed = ask(edit desk, "RENAME {longest} a")
    if renamed != ["REMAINS Q2 rows={3 * max_rows}", "OK renamed rows=1"] {
      panic("the rename got {renamed}")
    }
  }))
}
