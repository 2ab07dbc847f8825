import ./money { band }

fn label(places: Places, different_departments: Bool = false) -> Text {
  Rule { band: band("1"), places, different_departments }.signers_label(id => id.upper_ascii())
}

test "a rule is put in words" {
  (director, manager, either) =
    (Place { office: :director }, Place { office: :manager }, Place { office: none })
  expect label([director], different_departments: each(true, false)) == "One director"
  expect label([director, director]) == "Two directors"
  expect label([either, either, either]) == "Three directors or managers"
  expect label([manager, director, manager], different_departments: true)
    == "Two managers and one director, each from a different department"
  expect label([director, Place { office: :manager, department_id: "hr" }, manager])
    == "One director, one manager from HR and one manager"
}
