import ./export { parse }
import ./tests/helpers { refusal }
import ./tests/lists { header }

test "a part's description is the first that isn't blank" {
  rows = " ,1,A,1,,,,\nFirst,1,A,1,,,,\nSecond,1,A,1,,,,\n,1,A,1,,,,"
  expect parse("description," + header + rows).catalog.details_of("A").description == "First"
}

test "units ignore case in any alphabet" {
  expect refusal("1,A,1,Stück,,,\n1,A,1,STÜCK,,,\n1,B,1,шт,,,\n1,B,1,ШТ,,,") == "accepted"
  expect refusal("1,A,1,µm,,,\n1,A,1,mm,,,")
    == "3: A has the unit 'mm' here, and 'µm' on an earlier line"
}

test "two units that look the same are one unit" {
  expect refusal("1,A,1,Stück,,,\n1,A,1,Stu\u{308}ck,,,") == "accepted"
  expect refusal("1,A,1,,,,\n1,A,1,\u{200b},,,") == "accepted"
}

test "a part number or a description that can't be seen is blank" {
  hidden = each("\u{200b}", "\u{200e}")
  expect refusal("1,{hidden},1,,,,") == "2: the part number is blank"
  rows = "{hidden},1,A,1,,,,\nArm,1,A,1,,,,"
  expect parse("description," + header + rows).catalog.details_of("A").description == "Arm"
  expect parse("description," + header + "{hidden},1,A,1,,,,").catalog.details_of("A").description
    == ""
}
