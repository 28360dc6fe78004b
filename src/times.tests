test "reads minutes, or minutes and seconds" {
  expect parse("7")?.seconds == 420
  expect parse("2:30")?.seconds == 150
  expect parse("0:01")?.seconds == 1
  expect parse("999999:59")?.seconds == max_seconds
}

test "refuses what isn't a time" {
  expect parse(
    each("", ":", ":30", "2:", "2:3", "2:60", "2:030", "1:00:00", "2.5", "-1", "+1", "x")
  ) is none
}

test "refuses a time that's out of range" {
  expect parse(each("0", "0:00", "1000000", "9223372036854775807", "99999999999999999999")) is none
}

test "writes minutes and seconds" {
  expect format(0) == "0:00"
  expect format(65) == "1:05"
  expect format(4500) == "75:00"
}

test "reads back what it writes" (time: Time) { expect parse("{time}") == time }
