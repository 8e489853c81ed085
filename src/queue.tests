test parse {
  "02"         => [0, 2]
  "20131"      => [2, 0, 1, 3, 1]
  "0123012301" => [0, 1, 2, 3, 0, 1, 2, 3, 0, 1]
}

test "a bad queue is refused for what's wrong with it" {
  for digits in ["04", "0/", "0a", "-01", "+01", "0 1", "01\n", "0,1", "０１"] {
    expect parse(digits) fails :not_plates
  }

  for digits in ["", "0", "01230123012"] { expect parse(digits) fails :wrong_length }
  for digits in ["00", "0012", "0112", "0122"] { expect parse(digits) fails :same(:neighbors) }
  for digits in ["010", "0120", "3012301213"] { expect parse(digits) fails :same(:ends) }
}
