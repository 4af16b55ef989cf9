// Stores generated messages as a mail program would, and expects to read back an alert for each.
import ./alert { Alert }
import ./archive
import ./helpers { route_of, stamp_at }

table Line        | text: Str {
  date            | "Date: 1 Jan 1970 00:00:10 +0000"
  received        | "Received: by relay;\n\t1 Jan 1970 00:00:20 +0000"
  subject         | "Subject: Disk full"
  sender          | "From: cron@example.com"
  deleted         | "X-Status: D"
  folder_counters | "X-IMAP: 1799118000 0000000003"
  folder_base     | "X-IMAPbase: 1799118000 3"
  quoted_from     | ">From root@db1 Tue Jan  5 03:12:20 2027"
  requoted_from   | ">>From root Tue Jan  5 03:12:19 2027 remote from db1"
}

data Mail { header: List<Line> }

fn archive_of(mails: [Mail]) -> Text {
  var file = ""
  for mail in mails {
    file.add("From alerts@example.com Tue Jan  5 03:12:21 2027\n")
    for line in mail.header { file.add("{line.text}\n") }
    file.add("\nbody\n\n")
  }

  file
}

fn alert_of(mail: Mail) -> Alert {
  Alert {
    subject: if mail.header.has(:subject) { "Disk full" } else { "" },
    date: if mail.header.has(:date) { stamp_at(10) } else { none },
    route: route_of(List.filled(mail.header.count(line => line == :received), 20)),
  }
}

test "each stored message is one alert, whatever is in its header" (mails: List<Mail>) {
  var file: List<u8>? = archive_of(mails).replace("\n", each("\n", "\r\n")).into_bytes()
  expect archive.read(() => file.take()) == mails.map(mail => alert_of(mail))
}
