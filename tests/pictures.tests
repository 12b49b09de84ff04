// Draws a listing of words, so that an example can show what it expects.

import columns { Item, Options }

// A word that ends in a colon is a title. A line of "~" goes between screens. The test fails if two
// words overlap.
pub fn picture(words: Str, options: Options) -> List<Text> {
  labels = words.words().list()
  layout = columns.arrange(
    labels.map(label => Item { width: label.size, is_title: label.ends_with(":") }),
    options,
  )
  var lines = List<Text>()
  for screen in layout.screens {
    if not lines.is_empty() { lines.push("~") }
    for row in screen.rows {
      var line = ""
      for index in row {
        expect line.size <= layout.cells[index].offset
        line = line.pad_end(layout.cells[index].offset) + labels[index]
      }

      lines.push(line)
    }
  }

  lines
}
