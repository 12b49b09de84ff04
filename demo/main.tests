import system { FakeLog, FakeStdout }

fn printed() -> Text {
  var stdout = FakeStdout.new()
  code = with Console = edit stdout, Log = FakeLog.new() { main() }
  expect code == 0
  stdout.out.utf8_lossy()
}

test "the long name spills, and is cut where it's too wide" {
  text = printed()
  expect text.lines().has("apricot  Hubbardston Nonesuch apple  sage")
  expect text.lines().has("Hubbardston Nonesuch ap>")
}

test "a block has its own columns, and a repeated title is marked" {
  expect printed().contains("Nuts:\nalmond  cashew  hazelnut  pecan  walnut\nHerbs:\n")
  expect printed().contains("-\nFruit: (more)\n")
}

test "entries are set in under their title" {
  expect printed().contains("Nuts:\n  almond  cashew  hazelnut  pecan  walnut\nHerbs:\n  basil")
}

test "a repeat is marked only if the mark fits" {
  width = each(12, 13)
  var stdout = FakeStdout.new()
  with Console = edit stdout {
    print_menu("Narrow", Options { width, height: 5, sections: :repeated_titles })
  }

  text = stdout.out.utf8_lossy()
  expect text.lines().all(line => line.size <= width)
  expect text.lines().has("Fruit: (more)") == (width == 13)
}
