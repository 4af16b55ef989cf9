// Builds an alert's first Received field from parts whose meaning is known, and expects a
// correction to move just the readings that its host gave. The model reads no text.
import ./archive_helpers { alert_of }
import ./clocks_file
import ./correct
import ./helpers { stamp_at }

type Address = absent | loopback | remote

// How the field begins. `name` is the name after "from".
table Opening | text: Str                     | name: Str     | address: Address = :absent {
  no_from     | ""                            | ""
  nameless    | "from"                        | ""
  web         | "from Web1"                   | "Web1"
  db          | "FROM db1"                    | "db1"
  called_by   | "from by"                     | "by"
  user        | "from root"                   | "root"
  localhost   | "from LocalHost"              | "LocalHost"
  loopback    | "from [127.0.0.1]"            | "[127.0.0.1]" | :loopback
  remote      | "from [192.0.2.1]"            | "[192.0.2.1]" | :remote
  pickup      | "from Mail\n\tPICKUP service" | "Mail"
  not_pickup  | "from mail pickup"            | "mail"
}

// What may come before or after the relay's own clause. `word` is any part that isn't a comment.
table Aside   | text: Str                      | address: Address = :absent | is_uid: Bool = false | word: Str = "" {
  ipv4        | "(localhost [127.8.0.1]:4025)" | :loopback
  ipv6        | "([::1])"                      | :loopback
  tagged      | "(a (b [ipv6:::1]))"           | :loopback
  bare        | "[IPv6:::1]"                   | :loopback                  | _                    | "[IPv6:::1]"
  remote      | "(web1 [192.0.2.127])"         | :remote
  remote_ipv6 | "([IPv6:::12])"                | :remote
  both        | "([127.0.0.1] [1.127.0.1])"    | :remote
  unbracketed | "(127.0.0.1)"
  uid         | "(uid 0)"                      | _                          | true
  spaced_uid  | "(\n\tUID)"                    | _                          | true
  nested_uid  | "(a (uid 0))"                  | _                          | true
  later_uid   | "(invoked by uid 0)"
  longer_uid  | "(uidl 0)"
  escaped_uid | "(a \\(uid 0\\))"
  uid_word    | "uid"                          | _                          | _                    | "uid"
}

// What follows "by". A relay with no name goes straight on to another of RFC 5321's clauses.
table Relay | text: Str        | name: Str = "" {
  db        | "DB1"            | "DB1"
  other     | "relay"          | "relay"
  longer    | "id.example.com" | "id.example.com"
  prefixed  | "Without"        | "Without"
  at_with   | "(unknown) with SMTP"
  at_id     | "(Postfix, from userid 0) ID 4F2"
  at_via    | "Via TCP"
  at_for    | "\n\tfOR <oncall@example.com>"
}

table Clause | text: Str {
  smtp       | "with ESMTP"
  local      | "with local"
  id         | "id 4F2"
}

// Longer lists would nearly always hold a uid or a remote address.
type Asides = List<Aside> where it.size <= 3

data Field { opening: Opening, before: Asides, relay: Relay, after: Asides, clause: Clause? }

fn Field.written(self) -> Text {
  before = @before.map(aside => aside.text).join(" ")
  after = @after.map(aside => aside.text).join(" ")
  "{@opening.text} {before} by {@relay.text} {@clause?.text else ""} {after}"
}

fn Field.sender(self) -> Text {
  addresses = [@opening.address] + @before.map(aside => aside.address)
  words = @before.map(aside => aside.word).filter(word => word != "")
  began_on_relay = @opening is :no_from | :localhost
    or @clause is some(:local)
    or (addresses.has(:loopback) and not addresses.has(:remote))
    or @before.any(aside => aside.is_uid)
    or (@opening is :pickup and words.is_empty())

  if began_on_relay { return @relay.name }
  if @opening is :nameless { words.first() else "" } else { @opening.name }
}

// Both readings are 00:01:00, which only the first period holds.
table Period | text: Str {
  fits       | "from 1970-01-01 00:01:00"
  too_early  | "until 1970-01-01 00:01:00"
}

test "a correction moves a Date exactly when its host is the sender and its period fits" (
  field: Field,
) {
  time = "1 Jan 1970 00:01:00 +0000"
  later_hop = "Received: from [127.0.0.1] (uid 0) by inbox; {time}\n"
  header = "{later_hop}Received: {field.written()}; {time}\nDate: {time}\n"
  as_read = alert_of(header)
  expect as_read.sender == field.sender() and as_read.route[0].host == field.relay.name

  for host in ["db1", "relay", "inbox", "web1", "root", "mail", "[127.0.0.1]", "with", "id"] {
    for period in Period.all {
      fixed = correct.corrected(as_read, clocks_file.parse("{host} slow 10s {period.text}"))
      moves_date = period is :fits and host == field.sender().lower_ascii()
      moves_stamp = period is :fits and host == field.relay.name.lower_ascii()
      expect fixed.date == stamp_at(if moves_date { 70 } else { 60 })
      expect fixed.route[0].stamp == stamp_at(if moves_stamp { 70 } else { 60 })
    }
  }
}
