// The relay and the stamp that a Received field gives.
import server/scenarios
import ./archive_helpers { archive_of }
import ./command { expect_run, printed }
import ./helpers { epoch, one_minute_in, stamp_at }
import ./sender

fn relay_and_stamp(value: [u8]) -> (Text, Stamp?) {
  field = parse(value)
  (field.relay(), field.stamp)
}

test "comments and odd names don't hide a relay or its stamp" {
  // The date's parser skips any word before a comma, so a weekday could hide a wrong cut.
  time = each(one_minute_in, "1 Jan 1970 00:01:00 +0000")
  value = each(
    "by mx;{time}",
    "FROM a BY mx; {time}",
    "from by by mx; {time}",
    "from a (signed by b; (nested) by c) by mx(Postfix); {time}",
    "from a (\\) by b) by mx; {time}",
    "from a (\\() by mx; {time}",
    "from a (\\\\) by mx; {time}",
    "from a by mx for <a;b@c>; {time} (envelope-from a; b)",
    "from a by mx (never; closed; {time}",
    "from a by mx (never closed; {time}",
  )
  expect relay_and_stamp(value) == ("mx", stamp_at(60))
}

test "a hop needs no host" {
  value = each("(qmail 7 invoked by uid 0)", "from", "from a by", "from by by with; id 4F2", "")
  expect relay_and_stamp("{value}; {one_minute_in}") == ("", stamp_at(60))
}

expect relay_and_stamp("by mx {one_minute_in}") == ("mx", none)

test "a parenthesis in a name or an address neither hides a stamp nor replaces it" {
  clauses = each(`from a by mx for <"a;("@b>`, "from a; {epoch} ( by mx")
  expect parse("{clauses}; {one_minute_in}").stamp == stamp_at(60)
}

test "a time in a comment isn't a stamp" {
  expect relay_and_stamp("from a (b; {epoch}) by mx") == ("mx", none)
  expect relay_and_stamp("by mx (b; {epoch})") == ("mx", none)
}

// What a sender can get into a Received field, ahead of the relay's stamp.
table Fragment | text: Str {
  word         | " a"
  open         | "("
  close        | ")"
  escape       | "\\"
  quote        | "\""
  semicolon    | ";"
  other_time   | "; 1 Jan 2020 00:00:00 +0000 "
}

test "nothing that comes before a stamp changes it" (fragments: List<Fragment>) {
  clauses = fragments.map(fragment => fragment.text).join("")
  comment = each("", " (UTC)", " (envelope-from a; (b) \\( c)")
  expect parse("{clauses}; {one_minute_in}{comment}").stamp == stamp_at(60)
}

test "a relay is named even if the sender gave no name, or the field has two semicolons" {
  expect parse("from (unknown [192.0.2.1]) by mx with smtp; {one_minute_in}").relay() == "mx"
  expect parse("by mx; id 4F2; {one_minute_in}").relay() == "mx"
}

test "a relay is named whatever clauses are around its own" {
  name = each("", "a", "by", "from", "[192.0.2.1]", "a(")
  sender = each("", "from {name} {each("", "(b by c) ")}")
  rest = each("", " with smtp", "(Postfix)", "(never closed", "; id 4F2", " for <by@b>")
  expect parse("{sender}by mx{rest}{each("", "; soon", "; {one_minute_in}")}").relay() == "mx"
}

test "any Received value is read" (value: List<u8>) {
  _ = relay_and_stamp(value)
  _ = sender.name(parse(value))
}

const nameless_relays = archive_of("""
  Received: from db1 by (unknown) with SMTP; Tue, 5 Jan 2027 03:10:01 +0000
  Date: Tue, 5 Jan 2027 03:10:00 +0000
  Subject: Nameless relay

  Received: from a by relay with ESMTP; Tue, 5 Jan 2027 03:11:01 +0000
  Received: by (Postfix, from userid 0) id 4F2; Tue, 5 Jan 2027 03:11:00 +0000
  Date: Tue, 5 Jan 2027 03:11:00 +0000
  Subject: Nameless sender

  Received: from a by (unknown) FOR <oncall@example.com>; Tue, 5 Jan 2027 03:12:03 +0000
  Received: from web1 by id.example.com with SMTP; Tue, 5 Jan 2027 03:12:02 +0000
  Date: Tue, 5 Jan 2027 03:12:00 +0000
  Subject: Named
  """)

test "a relay with no name isn't named by its next clause" with scenarios {
  stdout = """
    Timeline: 3 alerts (times in UTC, tolerance 30s)

    2027-01-05 03:09:30 to 2027-01-05 03:10:30  #1  Nameless relay
        dated      2027-01-05 03:10:00  db1
        trusted    2027-01-05 03:10:01  (unnamed relay)

    2027-01-05 03:10:30 to 2027-01-05 03:11:30  #2  Nameless sender
        dated      2027-01-05 03:11:00
        trusted    2027-01-05 03:11:00  (unnamed relay)
        trusted    2027-01-05 03:11:01  relay

    2027-01-05 03:11:30 to 2027-01-05 03:12:30  #3  Named
        dated      2027-01-05 03:12:00  web1
        trusted    2027-01-05 03:12:02  id.example.com
        trusted    2027-01-05 03:12:03  (unnamed relay)

    """
  expect_run("", nameless_relays, printed(stdout))
}

test "a relay with no name gives no link" with scenarios {
  stdout = """
    Survey: 1 link (tolerance 30s)
    web1 -> id.example.com  1 step  2s to 2s

    """
  expect_run("--survey", nameless_relays, printed(stdout))
}
