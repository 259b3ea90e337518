import ./samples

fn all_coils(order: Order) -> Text {
  built = Table(samples.agreed(), order)
  rows = samples.standard.filter_map(pattern => built.lookup(pattern))
  rows.map(row => "{row.coils.high.label}{row.coils.low.label}").join(" ")
}

expect all_coils(:abc) == "AB AC BC BA CA CB"
expect all_coils(:acb) == "AC AB CB CA BA BC"

test "an impossible pattern has no row" {
  expect Table(samples.agreed(), :abc).lookup(each(0b000, 0b111)) is none
}

test "the last row leads back to the first" {
  built = Table(samples.agreed([10, 20, 30, 40, 50, 60]), :abc)
  expect built.lookup(0b001) == Row {
    coils: Coils { high: :c, low: :b },
    late: 60,
    next: 0b101,
    next_coils: Coils { high: :a, low: :b },
    next_late: 10,
  }
}
