expect median([]) is none
expect median([9, 1, 5]) == 5
expect median([8, 1, 1000, 3]) == 5

expect usual_of([5, 5]) is none
expect usual_of([1, 2, 90]) == 2
expect usual_of([10, 20, 30, 40, 50, 60, 70, 80, 900]) == 45

expect percent_of_usual(600, 300) == 200
expect percent_of_usual(2, 3) == 67
expect percent_of_usual(1, 3) == 33

test "a solve is comparable only with a complete time and no hints" {
  clean = Timing { solving_ms: 5, hints: 0, is_complete: true }
  expect comparable_ms(clean) == 5
  expect comparable_ms(Timing { ..clean, hints: 1 }) is none
  expect comparable_ms(Timing { ..clean, is_complete: false }) is none
  expect comparable_ms(Timing { ..clean, solving_ms: 0 }) is none
}
