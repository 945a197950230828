test "the same value never sets a record twice" {
  latest = each(5.0, 0.0, -1e-20)
  var record = F64.infinity()
  _ = set_record(edit record, latest)
  expect not set_record(edit record, latest)
}
