test "every price is read as it's written, and written as it's read" {
  set_time_limit(120s)
  for hundredths in 100..=100_000 {
    (won, rest) = (hundredths / 100, hundredths % 100)
    written = if rest == 0 { "{won}" } else { "{won}.{rest.zero_pad(2)}" }
    for text in [written, "{won}.{rest.zero_pad(2)}0"] {
      read = usual(:january).changed(:january, :price, text) else panic("{text} was refused")
      expect read.tariff.price.units == hundredths and read.text_of(:price) == written
    }
  }
}

test "heat costs the nearest won, and a half goes away from zero" {
  tariff = Tariff { standing: 4400, price: 96.25 }
  expect [-3, -2, -1, 0, 1, 2, 3].map(kwh => tariff.cost_of(kwh))
    == [-289, -193, -96, 0, 96, 193, 289]
}
