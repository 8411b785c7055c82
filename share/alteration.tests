import ./forecast { hours }

fn altered(name: Str, before: List<Period>, after: List<Period>) -> Alteration {
  Alteration { name, suburb: "", before, after, leaves_board: false }
}

test "a street that loses any dry time comes first, even if it gains more" {
  streets = [
    altered("Added", [], [hours(8, 12)]),
    altered("Split", [hours(8, 12)], [hours(8, 9), hours(10, 12)]),
    altered("Longer", [hours(8, 12)], [hours(8, 14)]),
    altered("moved", [hours(8, 12)], [hours(9, 20)]),
    altered("Joined", [hours(8, 9), hours(10, 12)], [hours(8, 12)]),
    altered("Shorter", [hours(8, 12)], [hours(8, 11)]),
    altered("Dropped", [hours(8, 9), hours(10, 12)], [hours(8, 9)]),
  ]
  expect losses_first(streets).map(street => street.name)
    == ["Dropped", "moved", "Shorter", "Split", "Added", "Joined", "Longer"]
}
