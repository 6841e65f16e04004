test "the prebuilt levels are those that any size would build" {
  var tables = Tables.new(Precise.near(42.0), 512)
  tables.extend(:size, 3)
  tables.extend(:pi, prebuilt_length)
  tables.extend(:numbers, prebuilt_length)
  expect tables.without_size() == prebuilt
}
