import ./helpers { stamp_at }

test "a stamp may be anywhere in the years 0 to 9999" {
  expect parse("1 Jan 0000 00:00:00 +0000") == stamp_at(-62_167_219_200)
  expect parse("31 Dec 9999 23:59:59 +0000") == stamp_at(253_402_300_799)
}
