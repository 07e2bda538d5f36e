import ../export { parse }
import ../tests/helpers { list_refusal, refusal }
import ../tests/lists { header, marked_header }
import ./problem { InvalidLine }

test "levels go down one at a time" {
  expect refusal("0,A,1,,,,\n1,B,1,,,,\n2,C,1,,,,\n1,D,1,,,,") == "accepted"
  expect refusal("2,A,1,,,,") == "2: level 2 skips a level: 1 is the deepest here"
  expect refusal("1,A,1,,,,\n\n3,B,1,,,,") == "4: level 3 skips a level: 2 is the deepest here"
  expect refusal("0,A,1,,,,\n0,B,1,,,,") == "3: only the first line can have level 0"
  expect refusal("1.1,A,1,,,,") == "2: the level '1.1' isn't a whole number"
  expect refusal("-1,A,1,,,,") == "2: the level '-1' isn't a whole number"
}

test "the instrument's quantity has to equal 1, even if it's on paper" {
  (whole, top, bottom) = (each(0..3), each(0..4), each(1..4))
  written = "{whole} {top}/{bottom}"
  answer = refusal("0,A,{written},,,,{each("", "yes")}\n1,B,1,,,,")
  if whole * bottom + top == bottom {
    expect answer == "accepted"
  } else {
    expect answer == "2: the instrument's own quantity is '{written}', and has to be 1 or blank"
  }
}

test "no other quantity will do for the instrument, however close" {
  written = each("0", "0.0", "2", "10", "0.5", "1.00000000000000000000001", "-1", "AR", "0/0")
  expect refusal("0,A,{written},,,,\n1,B,1,,,,")
    == "2: the instrument's own quantity is '{written}', and has to be 1 or blank"
}

test "only the instrument's quantity may be blank" {
  expect refusal("0,A,,,,,\n1,B,1,,,,\n{each(1, 2)},C,,,,,")
    == "4: the quantity '' isn't written like 4, 0.35, 1/3 or 2 1/2"
}

test "a range has to make sense" {
  expect refusal("1,A,1,,9,10,\n1,A,1,,7,7,") == "accepted"
  expect refusal("1,A,1,,10,9,") == "2: 'from' is later than 'to'"
  expect refusal("1,A,1,,,up,") == "2: the serial number 'up' doesn't end in a digit"
  expect refusal("1,A,1,,GX1,,\n1,B,1,,,HX9,")
    == "3: the serial number 'HX9' doesn't have the prefix of the earlier ones, 'GX'"
}

test "every spelling of phantom and whole is read, in any case" {
  (spelling, is_yes) = each(
    ("yes", true),
    ("y", true),
    ("true", true),
    ("x", true),
    ("1", true),
    ("no", false),
    ("n", false),
    ("false", false),
    ("", false),
    ("0", false),
  )
  written = each("{spelling}", spelling.upper_ascii(), " {spelling} ")
  expect parse(header + "1,A,1,,,,{written}").list.lines[0].is_phantom == is_yes
  expect parse(marked_header + "1,A,1,,,,,{written}").list.lines[0].is_whole == is_yes
}

test "what's only close to a spelling of phantom or whole is refused" {
  written = each("ye", "xx", "2", "00", "t", "none", "-")
  expect parse(header + "1,A,1,,,,{written}") fails InvalidLine {
    line: 2,
    problem: :bad_phantom(_),
  }

  expect list_refusal(marked_header + "1,A,1,,,,,{written}")
    == "2: whole is '{written}', and has to be yes, no or blank"
}
