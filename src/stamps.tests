import ./archive_helpers { alert_of }
import ./helpers { stamp_at }
import ./received

test "a stamp may be anywhere in the years 0 to 9999" {
  expect parse("1 Jan 0000 00:00:00 +0000") == stamp_at(-62_167_219_200)
  expect parse("31 Dec 9999 23:59:59 +0000") == stamp_at(253_402_300_799)
}

test "a time that's missing, impossible or has no known zone is unreadable" {
  value = each(
    "",
    "30 Feb 2027 10:00:00 +0000",
    "5 Jan 2027 10:00:00",
    "5 Jan 2027 10:00:00 IST",
    "5 Jan 2027 +0000",
    "5 Jan 2027 10:00:00.5 +0000",
    "1 Jan 0000 00:00:00 +0100",
    "31 Dec 9999 23:59:59 -0100",
  )
  written = "by mx; {value}"
  field = received.parse(written)
  expect field.relay() == "mx" and field.stamp is none
  expect alert_of("Date: {value}\n").date is none
}
