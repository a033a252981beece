import ./validate { rules_for, submission_of }

test "the first filter that passes decides" {
  all = rules_for(["opcode = 'write' and bytes >= 4096", "tenant in ('a', 'b')", "priority < 2"])
  expect first_match(all, submission_of("0,write,4096,0,a")) == 0
  expect first_match(all, submission_of("0,write,4095,0,a")) == 1
  expect first_match(all, submission_of("0,WRITE,4096,1,c")) == 2
  expect first_match(all, submission_of("0,read,4096,2,c")) is none
  expect first_match([], submission_of("0,read,4096,2,c")) is none
}

test "an empty cell equals null, and nothing else" {
  all = rules_for(["priority < 9 or priority >= 9 or tenant like '%'", "priority = null"])
  expect first_match(all, submission_of("0,flush,0,,")) == 1
}

test "an empty cell passes a negated comparison" {
  expect first_match(rules_for(["tenant != 'a'"]), submission_of("0,flush,0,,")) == 0
}

test "only the case of ASCII letters is ignored" {
  all = rules_for(["tenant contains 'écho'", "tenant like '_CH%'"])
  expect first_match(all, submission_of("0,read,0,0,Écho")) == 1
}

// Each of these is the same number as another, or so near that a float would be.
const listed_numbers: List<Text> = [
  "0", "-0.0", "1e-400", "1e400", "1.5", "1000", "1e3", "10000e-1", "1000.0000000000000000001",
  "9007199254740992", "9007199254740993", "9007199254740993.0", "9223372036854775807",
  "9.223372036854775807e18", "9223372036854775808", "-9223372036854775808",
  "-9223372036854775808.0", "-9223372036854775809",
]

test "a number is in a list if and only if it's equal to one of its items" {
  rows = (listed_numbers.filter(number => number.to_int() is not none) + [""]).map(
    cell => submission_of("0,read,0,{cell},a")
  )
  for left in listed_numbers + ["priority"] {
    for item in listed_numbers {
      all = rules_for(["{left} in (7, {item})", "{left} not in ({item}, 7)", "{left} = {item}"])
      for row in rows {
        expect passes(all[0], row) == passes(all[2], row)
        expect passes(all[1], row) != passes(all[2], row)
      }
    }
  }
}
