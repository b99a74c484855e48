// Opening a data folder, including those that earlier versions wrote.
import io
import server/scenarios { checkpoint, kill, run_command, send_sigterm, write_file }
import ../helpers { rulebook_json }
import ./steps/operator { refused_restart, restart, Setup, with_server }
import ./steps/samples { file_first, file_three_quarters, whole_year }
import ./steps/treasurer { enter, expect_refused, expect_restated, file_empty, log_in, send }

with scenarios

test "a missing data folder starts an empty desk, unless DATA_THERE is set" {
  with_server(() => {
    file_first("a")
    _ = refused_restart(Setup { variables: "DATA_THERE=1", flags: "--data elsewhere" })
    expect not io.exists("elsewhere")

    restart(Setup { flags: "--data elsewhere" })
    expect io.exists("elsewhere")
    log_in("b")
    expect send("b", "RECEIPTS") == "OK filings=0"
  })
}

test "a second server can't open a data folder that's in use, and the first carries on" {
  with_server(() => {
    file_first("a")
    receipts = send("a", "RECEIPTS")
    expect run_command(Setup { port: 8091 }.command_line()).exit_code == 3
    expect send("a", "RECEIPTS") == receipts and receipts.ends_with("\nOK filings=1")
  })
}

// The server wrote this data folder before text needed a letter or digit.
const filed_without_letters = embed "../filed_without_letters/"

test "text on file with no letter or digit still opens, shows, and carries into an amendment" {
  with_server(data_folder: filed_without_letters, () => {
    log_in("a")
    expect send("a", "SHOW Q1") == """
      REPORT Q1 -5.00
      SCHEDULE disclosures
      ann,-,-,-
      END
      WARNING 1 overdrawn cash=-5.00
      EXPLAINED 1 .
      RECEIPT Q1 version=1 id=066468f262d27818b6cc1f9924dc900e at=2027-01-06T16:09:26.203Z by=\u{200b}
      OK opening=-5.00 raised=0.00 refunded=0.00 spent=0.00 closing=-5.00
      """
    enter("a", ["AMEND Q1"])
    expect send("a", "VALIDATE").contains("EXPLAINED 1 .\nOK ready")
    expect send("a", "ATTEST -5.00 Pat").starts_with("RECEIPT Q1 version=2 ")
    expect send("a", "SHOW Q1 2").contains("ann,-,-,-")
  })
}

// The server wrote this data folder, with Q1 and Q2 of 2030, before a period had to have begun.
const filed_ahead = embed "../filed_ahead/"

test "a period that was filed ahead already can be shown, amended and restated" {
  with_server(Setup { rulebook: rulebook_json.replace("2026-", "2030-") }, filed_ahead, () => {
    log_in("a")
    expect send("a", "SHOW Q2").starts_with("REPORT Q2 0.00\nRECEIPT Q2 version=1 ")
    enter("a", ["AMEND Q1", "OPENING 5", "RESTATE on", "VALIDATE"])
    expect_restated("a", "5", whole_year[..2])
    expect_refused("a", ["REPORT Q1 0"], :already_filed)
    expect_refused("a", ["REPORT Q3 5"], :not_begun)
  })
}

test "a copy of a stopped server's folder has every filing made until then" {
  with_server(() => {
    file_first("a")
    shown = send("a", "SHOW Q1")
    send_sigterm()
    for name in io.list_names("data") { write_file("restored/{name}", io.read("data/{name}")) }

    restart()
    log_in("b")
    file_empty("b", ["Q2"], balance: 250)
    restart(Setup { variables: "DATA_THERE=1", flags: "--data restored" })
    log_in("c")
    expect send("c", "SHOW Q1") == shown and send("c", "RECEIPTS").ends_with("\nOK filings=1")
  })
}

// The log ends with a marker and padding, so this cuts it just before the last filing's signer.
fn cut_log_short() {
  log = io.read("data/state.1")
  signer = log.find_last_bytes("Pat Quill") else panic("the log has filings")
  write_file("data/state.1", log[..signer])
}

test "a log that has lost its end after a crash opens without that filing, and only logs it" {
  with_server(() => {
    file_three_quarters("a")
    kill()
    cut_log_short()
    since = checkpoint()
    restart(Setup { variables: "DATA_THERE=1" })
    log_in("b")
    expect send("b", "RECEIPTS").ends_with("\nOK filings=2") and since.was_logged("state.torn")
  })
}

test "a log that has lost its end after a clean stop makes the server exit with 4" {
  with_server(() => {
    file_three_quarters("a")
    send_sigterm()
    cut_log_short()
    expect run_command(Setup {}.command_line()).exit_code == 4
  })
}
