import columns { Options, arrange, entry }

// A search that read every item for each count of rows would run far past a test's time limit.
test "a listing that's sorted by width doesn't take quadratic time" {
  items = List.filled_by(300_000, index => entry(index + 1))
  expect arrange(items, Options { width: 300_000 }).screens[0].rows.size == 300_000
}
