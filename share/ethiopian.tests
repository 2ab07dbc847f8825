import ./days { date }

fn label_of(gregorian: Str) -> Text { from_gregorian(date(gregorian)).label() }

test "holidays fall on their Ethiopian dates" {
  expect label_of("2026-09-11") == "1 Meskerem 2019 E.C."  // Enkutatash
  expect label_of("2027-01-07") == "29 Tahsas 2019 E.C."   // Genna
  expect label_of("2027-03-02") == "23 Yekatit 2019 E.C."  // Adwa
}

test "Pagume has a sixth day just before a Gregorian leap year" {
  expect label_of("2026-09-10") == "5 Pagume 2018 E.C."
  expect label_of("2027-09-11") == "6 Pagume 2019 E.C."
  expect label_of("2027-09-12") == "1 Meskerem 2020 E.C."
}
