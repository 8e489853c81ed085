// The plates that ride in a film, from left to right.
import ./menu { Plate, plate_count }

// Each plate catches from the one before it, and the first catches from the last.
pub type Queue = List<Plate>
  where 2 <= it.size <= 10
    and it[0] != it[it.size - 1]
    and every place in 1..it.size { it[place - 1] != it[place] }

pub table BadQueue | message: LogLine {
  not_plates       | "takes only the digits 0 to 3, one for each place's plate"
  wrong_length     | "takes 2 to 10 digits"
  same_neighbors   | "needs neighboring digits to differ, or a plate would catch what it just lost"
  same_ends        | "needs its first and last digits to differ, or a plate would catch what it just lost"
}

pub fn parse(digits: Str) -> Queue {
  claim succeeds
    == (2 <= digits.size <= 10
      and digits[0] != digits[digits.size - 1]
      and (every digit in digits.bytes { '0' <= digit <= '3' })
      and every place in 1..digits.size { digits[place - 1] != digits[place] })
  claim if succeeds {
    result.size == digits.size and every place, plate in result { plate == digits[place] - '0' }
  }

  if not digits.bytes.all(digit => '0' <= digit < '0' + plate_count) { fail BadQueue.not_plates }
  if not (2 <= digits.size <= 10) { fail BadQueue.wrong_length }
  for place in 1..digits.size {
    if digits[place - 1] == digits[place] { fail BadQueue.same_neighbors }
  }

  if digits[0] == digits[digits.size - 1] { fail BadQueue.same_ends }
  digits.bytes.map(digit => Plate(digit - '0'))
}
