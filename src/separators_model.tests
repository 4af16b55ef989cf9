// Compares the command with a slow model of where alerts begin and which may hide another. The
// model uses none of the program's code. It keeps each body as a list of lines, and searches that.
import server/scenarios { CommandResult, run_command }
import ./command { warning, with_command }

const good_separator = "From a@example.com Tue Jan  5 03:10:02 2027"

// A line that may or may not begin a message.
table Start  | text: Str                                      | is_separator: Bool | ends_in_date: Bool = false {
  good       | "From a@example.com Tue Jan  5 03:10:02 2027"  | true               | true
  gmail      | "From 179@xxx Tue Jan 05 03:10:02 +0000 2027"  | true               | true
  dash_date  | "From - Tue Jan 05 03:10:02 2027"              | true               | true
  address    | "From a@example.com"                           | true
  dash       | "From - to +"                                  | true
  nothing    | "From "                                        | true
  with_port  | "From 10.0.0.1:8080 we got 1200 errors"        | true
  times      | "From 03:10 to 03:15 on 5 Jan 2027"            | true
  inner_date | "From Tue Jan  5 03:10:02 2027 it was full"    | true
  no_date    | "From MAILER-DAEMON"                           | false
  short_year | "From a@example.com Tue Jan  5 03:10:02 27"    | false
  joined     | "no endingFrom a@example.com Tue Jan  5 03:10:02 2027" | false      | true
  quoted     | ">From a@example.com Tue Jan  5 03:10:02 2027" | false              | true
}

type Separator = Start where it.is_separator

table Field  | text: Str | is_received: Bool = false {
  date       | "Date: 5 Jan 2027 03:10:00 +0000"
  received   | "Received: from db1 by relay; 5 Jan 2027 03:10:01 +0000" | true
  obsolete   | "RECEIVED :From db2 by relay; 5 Jan 2027 03:10:02 +0000" | true
  subject    | "Subject: From dma"
  x_received | "X-Received: by relay"
  sender     | "From: cron@example.com"
}

table Prose | text: Str {
  blank     | ""
  words     | "Received 12 errors from db1"
  from      | "> quoted: From here on"
  indented  | " Received: by relay"
}

data Mail { start: Start, header: List<Field>, body: List<Prose> }

fn Mail.lines(self) -> List<Text> {
  [@start.text] + @header.map(field => field.text) + [""] + @body.map(line => line.text)
}

// An alert, as the model reads it.
data Found { header: List<Field>, body: List<Text> }

fn begins_alert(mail: Mail) -> Bool {
  has_alert_field = mail.header.any(field => field is :date | :received | :obsolete | :subject)
  mail.start.is_separator and (has_alert_field or mail.start.ends_in_date)
}

fn find_alerts(mails: [Mail]) -> List<Found> {
  var found = List<Found>()
  for mail in mails {
    if found.is_empty() or begins_alert(mail) {
      found.push(Found { header: mail.header, body: mail.body.map(line => line.text) })
    } else {
      found[found.size - 1].body += mail.lines()
    }
  }

  found
}

fn may_hide_another(body: [Text]) -> Bool {
  for at, line in body {
    if not line.contains("From ") or line.starts_with(">") { continue }
    for below in body[at + 1..] {
      if below == "" { break }
      if Field.all.any(field => field.is_received and field.text == below) { return true }
    }
  }

  false
}

fn warnings(alerts: [Found]) -> Text {
  var text = ""
  for index, alert in alerts {
    if may_hide_another(alert.body) { text.add(warning("alert #{index + 1} may hide another")) }
  }

  text
}

fn text_of(mails: [Mail], newline: Str) -> Text {
  mails.flat_map(mail => mail.lines()).map(line => line + newline).join("")
}

test "the report has just the alerts that begin, and names each that may hide another" (
  first_start: Separator,
  first_header: List<Field>,
  later: List<Mail>,
) with scenarios {
  mails = [Mail { start: first_start, header: first_header, body: [] }] + later
  alerts = find_alerts(mails)
  tidy = alerts.map(alert => Mail { start: :good, header: alert.header, body: [] })
  options = each("-t 30s", "-t 30s --survey")
  with_command(() => {
    stdout = run_command(options, input: text_of(tidy, "\n")).stdout
    expect run_command(options, input: text_of(mails, each("\n", "\r\n")))
      == CommandResult { stdout, stderr: warnings(alerts) }
  })
}

// A stray line, as from a subject that's wrapped without an indent, is only read past if the header
// ends properly.
test "quoting a body's From line changes nothing, if no alert's field or date goes with it" (
  above_stray: List<Field>,
  below_stray: List<Field>,
  start: Separator,
  body: List<Prose>,
) with scenarios {
  if start.ends_in_date { return }
  header = [good_separator]
    + above_stray.map(field => field.text)
    + each([], ["stray"])
    + below_stray.map(field => field.text)
  above = header.join("\n") + "\n\n"
  below = "{start.text}\n{body.map(line => "{line.text}\n").join("")}{good_separator}\n"
  with_command(() => {
    expect run_command("-t 30s", input: above + below)
      == run_command("-t 30s", input: "{above}>{below}")
  })
}
