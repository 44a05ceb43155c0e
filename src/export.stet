// Writes the decoded dances for other programs to read. Unlike the table, an export keeps every
// character of a dance's name.
import time
import ./compass
import ./dances { Decoded, Reason, RunFigures }

const csv_specials = ascii_set(",\"\r\n")

// csv.Writer isn't used, since it also quotes a name that starts with a byte order mark.
fn csv_cell(text: Str) -> Text {
  if text.find_in(csv_specials) is none { text } else { "\"{text.replace("\"", "\"\"")}\"" }
}

fn csv_line(cells: [Text]) -> Text { cells.map(cell => csv_cell(cell)).join(",") + "\n" }

fn time_text(moment: Moment) -> Text { time.Timestamp.of(moment).format_fixed(0) }

table reason_name(reason: Reason) -> Str {
  :unreadable(_) => "unreadable"
  :reversed(_)   => "reversed"
  :outlier(_)    => "outlier"
  :undecided(_)  => "undecided"
}

type Verdict = accepted(RunFigures) | rejected(Reason)

data RunRow { line: Int, dance: Str, verdict: Verdict }

fn run_rows(decoded: Decoded) -> List<RunRow> {
  var rows = List<RunRow>()
  for dance in decoded.dances {
    for run in dance.accepted {
      rows.push(RunRow { line: run.line, dance: dance.name, verdict: :accepted(run.figures()) })
    }
  }

  for run in decoded.rejected {
    rows.push(RunRow { line: run.line, dance: run.dance, verdict: :rejected(run.reason) })
  }

  rows.sort_by(row => row.line)
  rows
}

fn figure_cells(run: RunFigures) -> List<Text> {
  point = compass.nearest_point(run.bearing)
  [time_text(run.filmed), "{run.bearing}", point.label, run.duration.to_fixed(2)]
}

fn RunRow.cells(self) -> List<Text> {
  details: List<Text> = match @verdict {
    :accepted(run) => figure_cells(run) + ["accepted", ""]
    :rejected(reason) => match reason {
      :unreadable(problem) => ["", "", "", "", reason_name(reason), problem.message]
      :reversed(run) | :outlier(run) | :undecided(run) =>
        figure_cells(run) + [reason_name(reason), ""]
    }
  }

  ["{@line}", @dance] + details
}

pub fn runs_csv(decoded: Decoded) -> Text {
  var text = "line,dance,time,bearing,point,duration,verdict,problem\n"
  for row in run_rows(decoded) { text.add(csv_line(row.cells())) }
  text
}
