// Measures the built server's memory while all of a committee's connections hold what they can.
// Each opens an amendment, and then stalls in one of the ways that a client can.
import exec
import io
import net
import tasks
import ./client { all_sessions, alone, file_widest, max_rows, read_reply, run_server }

// README.md asks for 1 GB for each committee, and a server runs short at about half of its limit.
const allowed_kb = 512 << 10

fn main() {
  // Eight middling reports may hold more than the one largest that's let in.
  for rows in [2_000, 4_000, max_rows] {
    data = "data-{rows}"
    run_server(data, _ => alone(:ames, desk => file_widest(edit desk, rows)))
    for request in ["SHOW Q1", "DRAFT", "VALIDATE", "TOTALS", "SCHEDULE spending"] {
      run_server(data, server => {
        used = peak_while_stalled(server, request)
        Log.line("{request}, with {rows} rows: {used >> 10} MB")
        if used > allowed_kb { panic("the committee took more than its share") }
      })
    }
  }
}

// Sends the request until its replies back up, or as a schedule that never ends, and then as much
// more as the server will take. Returns the server's peak in KB.
fn peak_while_stalled(server: exec.Child, request: Str) -> Int {
  filler = "{"x".repeat(2_048)}\n"
  flood = if request.starts_with("SCHEDULE") {
    "{request}\n{filler.repeat(max_rows)}"
  } else {
    "{request}\n".repeat(50) + filler.repeat(35_000)
  }

  var crowd = all_sessions()
  tasks.each(edit crowd, (_, other) => {
    other.desk.send("AMEND Q1\nVALIDATE\n")
    for _ in 0..2 { _ = read_reply(edit other.desk) }
    if net.write_counted(other.socket, flood, 1s).0 is :closed { panic("{request} was reset") }
  })

  peak = peak_kb(server)
  crowd.clear()
  peak
}

fn peak_kb(server: exec.Child) -> Int {
  status = io.read_text("/proc/{Exec.pid(server)}/status")
  status.cut_text("VmHWM:").1?.words().first()?.to_int() else panic("the peak isn't reported")
}
