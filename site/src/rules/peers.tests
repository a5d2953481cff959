import ./helpers { empty_home, numbered, tidy_winter }

fn similar_to(number: Int, months: [Month]) -> List<Int> {
  similar_homes(Survey(tidy_winter()), numbered(number), months).map(home => home.number())
}

test "similar homes are exposed on the same sides, in the same months" {
  expect similar_to(1701, [:january]) == [2003, 1910, 1612]
  expect similar_to(1602, [:january]) == [1106]
  expect similar_to(1602, [:december, :january]) == []
}

test "an unheated home or a failed meter is nobody's peer" {
  peers = similar_to(802, [:january])
  expect peers.has(803) and [802, 1006, 1207, 610].all(number => not peers.has(number))
}

test "only heated neighbors are credited" {
  survey = Survey(tidy_winter())
  expect saved_by_neighbors(survey, numbered(802), [:january]) == 97 * (80 + 80 + 110 + 150)
  expect saved_by_neighbors(survey, numbered(609), [:january]) == 97 * (110 + 150)
  expect saved_by_neighbors(survey, numbered(1701), [:january]) == 97 * (80 + 150)
  expect saved_by_neighbors(survey, numbered(1006), [:january]) == 0
}

test "an empty home on the top floor costs what the others' explanations say that it does" {
  var records = tidy_winter()
  records.set(numbered(2205), :january, empty_home)
  survey = Survey(records)
  charged = survey.explain(numbered(2206), Month.all).amount(:exposed(:cold_beside))
    + survey.explain(numbered(2105), Month.all).amount(:exposed(:cold_above))
  expect charged > 0 and cost_to_neighbors(survey, numbered(2205), Month.all) == charged
  expect cost_to_neighbors(survey, numbered(610), Month.all) == 0
}
