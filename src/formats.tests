fn holds_only(format: Format, good: [Str], bad: [Str]) {
  for text in good { expect format.can_hold(text) }
  for text in bad { expect not format.can_hold(text) }
}

test "what each format can hold" {
  holds_only(:line, ["", " a "], ["a\nb"])
  holds_only(:lines, ["", "a\nb"], [])
  holds_only(:email, ["", "not an address"], [" a@b", "a\nb"])
  holds_only(:color, ["#00ff9a"], ["", "#00FF9A", "#fff", "red"])
  holds_only(:range, ["5"], [""])
  holds_only(:number, ["", "-1.5", ".5", "007", "1E+3"], ["+1", "1.", "1.e3", "1,000", "inf", " 1"])
  holds_only(
    :date,
    ["", "2024-02-29", "2000-02-29", "202701-01-08"],
    [
      "2027-02-29", "1900-02-29", "0000-01-01", "27-01-08", "2027-1-8", "08/01/2027", "2027-01",
      "2027-01-08-01",
    ],
  )
  holds_only(:month, ["", "2027-12"], ["2027", "2027-13", "2027-12-01"])
  holds_only(:week, ["", "2026-W53"], ["2027-W53", "2027-W00", "2027-01"])
  holds_only(
    :time,
    ["", "23:59", "00:00:59", "09:30:00.5"],
    [
      "24:00", "9:30", "09", "09:30.5", "09:30:60", "09:30:00.", "09:30:00.1234", "09:30:",
      "09:30:00:00",
    ],
  )
  holds_only(:date_time, ["", "2027-01-08T09:30"], ["2027-01-08", "2027-01-08 09:30"])
}

test "ranks are in the order of the values" {
  expect (Format.number.rank("9") else 0.0) < (Format.number.rank("1e1") else 0.0)
  expect (Format.date.rank("2024-12-31") else 0.0) < (Format.date.rank("2025-01-01") else 0.0)
  expect (Format.week.rank("2026-W53") else 0.0) < (Format.week.rank("2027-W01") else 0.0)
  expect Format.time.rank("00:01:01.5") == 61_500.0
}

test "ranks count from the HTML standard's bases" {
  expect Format.week.rank("1970-W01") == 0.0
  expect Format.month.rank("1969-12") == -1.0
  expect Format.date_time.rank("1969-12-31T23:59:59.9") == -100.0
  expect Format.date.rank("275760-09-13") == 1e8  // This is JavaScript's last day.
}

type Day = Int where -700_000 <= it <= 2_900_000

test "ranks agree with the calendar" (day: Day) {
  date = Date.from_day_number(day)
  (year, week) = date.iso_week()
  expect Format.date.rank("{date}") == F64(day)
  expect Format.week.rank("{year.zero_pad(4)}-W{week.zero_pad(2)}") == F64((day + 3).floor_div(7))
}

expect Format.line.sanitize(" a\nb") == " ab"
expect Format.emails.sanitize(" a@b , c@d ") == "a@b,c@d"
expect Format.number.sanitize("1,000") == ""
expect Format.date_time.sanitize("2027-01-08 10:00:00.000") == "2027-01-08T10:00"

// A slider and a color picker are never read-only, so their values are never sanitized here.
test "an input can hold its sanitized value" (format: Format, text: Text) {
  expect format is :range | :color or format.can_hold(format.sanitize(text))
}
