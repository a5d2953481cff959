import ./helpers { even_readings, with_weather }

test "the months are in the order of their own temperatures" {
  usual = even_readings(900)
  expect coldest_first(Survey(usual))[..3] == [Month.january, Month.december, Month.february]
  expect coldest_first(Survey(with_weather(usual, :april, -0.6, 30)))[..3]
    == [Month.january, Month.december, Month.april]
}
