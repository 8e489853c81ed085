// The plates that `--rush` names for a film's places, from left to right.
import ./menu { Plate, plate_count }
import ./ring { Repeat, Ring }

pub type BadQueue = not_plates | wrong_length | same(Repeat)

pub fn BadQueue.message(self) -> LogLine {
  match self {
    :not_plates => "takes only the digits 0 to 3, one for each place's plate"
    :wrong_length => "takes 2 to 10 digits"
    :same(repeat) => repeat.message("digits")
  }
}

pub fn parse(digits: Str) -> Ring {
  claim succeeds
    == (2 <= digits.size <= 10
      and digits[0] != digits[digits.size - 1]
      and (every digit in digits.bytes { '0' <= digit <= '3' })
      and every place in 1..digits.size { digits[place - 1] != digits[place] })
  claim if succeeds {
    result.size == digits.size and every place, plate in result { plate == digits[place] - '0' }
  }

  if not digits.bytes.all(digit => '0' <= digit < '0' + plate_count) { fail BadQueue.not_plates }
  if not (2 <= digits.size <= 10) { fail BadQueue.wrong_length }
  plates = digits.bytes.map(digit => Plate(digit - '0'))
  if ring.find_repeat(plates) is some(repeat) { fail BadQueue.same(repeat) }
  plates
}
