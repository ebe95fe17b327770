// Short ways to write the values that several files of tests need.
import time { Date }
import ./figure { Base, Digits, Entry, Figure }
import ./period

// The first line of a file to import, and of `show --csv`.
pub const header = "released,series,period,value,base\n"

// That day of January 2024.
pub fn day(number: Int) -> Date { Date.of(2024, 1, number) else panic("January has that day") }

pub fn published(digits: Digits, base: Base = none) -> Entry { :published(Figure { digits, base }) }

// The word is as in "1.0", "2.0@2020" or "withdrawn".
pub fn entry_of(word: Str) -> Entry {
  if word == "withdrawn" { return :withdrawn }
  (digits, base) = word.cut('@')
  published(digits, period.read_year(base else ""))
}
