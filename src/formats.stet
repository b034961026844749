// The values that each type of input can hold, as the HTML standard gives them. A browser never
// sends any other, whatever the customer types and whether or not the form is validated.
import time { Date }

pub type Format =
  | line
  | lines
  | email
  | emails
  | url
  | number
  | range
  | color
  | date
  | month
  | week
  | time
  | date_time

pub fn Format.can_hold(self, text: Str) -> Bool {
  match self {
    :lines => true
    :line => not text.has('\n')
    :email | :url => not text.has('\n') and text == text.trim()
    :emails => not text.has('\n') and text.split(',').all(address => address == address.trim())
    :color => is_color(text)
    :range => @rank(text) is not none
    :number | :date | :month | :week | :time | :date_time =>
      text.is_empty() or @rank(text) is not none
  }
}

pub fn Format.values_in(self, text: Str) -> List<Str> {
  if self == :emails { text.split(',').list() } else { [text] }
}

// Returns what an input holds when the page gives it this value.
pub fn Format.sanitize(self, text: Str) -> Text {
  one_line = text.replace("\n", "")
  match self {
    :lines => text
    :line => one_line
    :email | :url => one_line.trim()
    :emails => one_line.split(',').map(address => address.trim()).join(",")
    :date_time if @can_hold(text.replace(" ", "T")) => shortest_time(text.replace(" ", "T"))
    else => if @can_hold(text) { text } else { "" }
  }
}

// Returns a number itself, or how many months, weeks, days or milliseconds a value is from the
// start of 1970, or from midnight. It's none if the format has no order, or the text isn't one of
// its values.
pub fn Format.rank(self, text: Str) -> F64? {
  claim never panics
  claim terminates

  match self {
    :number | :range => number_of(text)
    :date => rank_of_date(text)
    :month => rank_of_month(text)
    :week => rank_of_week(text)
    :time => milliseconds_of(text)
    :date_time => {
      (date, clock) = text.cut('T')
      (try rank_of_date(date)) * 86_400_000.0 + (try milliseconds_of(try clock))
    }
    :line | :lines | :email | :emails | :url | :color => none
  }
}

fn is_color(text: Str) -> Bool {
  digits = text.strip_prefix("#") else return false
  digits.size == 6 and digits.bytes.all(c => c is '0'..='9' | 'a'..='f')
}

// HTML allows neither a leading plus sign nor a point with no digit after it.
pub fn number_of(text: Str) -> F64? {
  if text.starts_with("+") { return none }
  if text.cut('.').1 is some(fraction) and not (try fraction.get(0)).is_digit() { return none }
  text.to_float()
}

fn two_digits(text: Str) -> Int? {
  if text.size == 2 { text.parse_digits(10) } else { none }
}

// A year may have more than four digits, as it does when a customer's finger slips.
fn year_of(text: Str) -> Int? {
  year = try text.parse_digits(10)
  if text.size >= 4 and year > 0 { year } else { none }
}

// The calendar repeats every 400 years, so this is in Date's range and has the same days and weeks.
fn like_year(year: Int) -> Int { 2000 + year % 400 }

// Counts from 1970-01-01.
fn day_number(year: Int, month: Int, day: Int) -> F64? {
  date = try Date.of(like_year(year), month, day)
  F64(year / 400 - like_year(year) / 400) * days_in_400_years + F64(date.day_number())
}

const days_in_400_years = 146_097.0

// Reads a month, such as 2027-01.
fn year_and_month(text: Str) -> (Int, Int)? {
  (year_text, month_text) = text.cut('-')
  month = try two_digits(try month_text)
  if 1 <= month <= 12 { (try year_of(year_text), month) } else { none }
}

fn rank_of_date(text: Str) -> F64? {
  (month_text, day_text) = text.cut_last('-')
  (year, month) = try year_and_month(month_text)
  day_number(year, month, try two_digits(try day_text))
}

fn rank_of_month(text: Str) -> F64? {
  (year, month) = try year_and_month(text)
  (F64(year) - 1970.0) * 12.0 + F64(month - 1)
}

fn rank_of_week(text: Str) -> F64? {
  (year_text, week_text) = text.cut_text("-W")
  year = try year_of(year_text)
  week = try two_digits(try week_text)

  // December 28 is always in the year's last week, and January 4 in its first.
  (_, last_week) = (try Date.of(like_year(year), 12, 28)).iso_week()
  if not (1 <= week <= last_week) { return none }
  (((try day_number(year, 1, 4)) - first_monday) / 7.0).floor() + F64(week - 1)
}

// 1970-W01 began on 1969-12-29.
const first_monday = -3.0

// Reads HH:MM or HH:MM:SS, which may have up to three decimals.
fn milliseconds_of(text: Str) -> F64? {
  (clock, decimals) = text.cut('.')
  (hour_text, rest) = clock.cut(':')
  (minute_text, second_text) = (try rest).cut(':')
  if second_text is none and decimals is not none { return none }
  hour = try two_digits(hour_text)
  minute = try two_digits(minute_text)
  second = try two_digits(second_text else "00")
  if hour > 23 or minute > 59 or second > 59 { return none }

  whole = F64(hour * 3600 + minute * 60 + second) * 1000.0
  fraction = decimals else return whole
  if fraction.size > 3 { return none }
  whole + F64(try fraction.parse_digits(10)) * 1000.0 / F64(10.pow(fraction.size))
}

// Drops the zeros that end a time's decimals, and then its seconds if they're zero.
fn shortest_time(text: Str) -> Text {
  short = if text.has('.') { text.trim_end_chars("0").trim_suffix(".") } else { text }
  if short.count(":") == 2 { short.trim_suffix(":00") } else { short }
}
