// Draws a listing of words, so that an example can show what it expects.

import columns { Options }

// Puts a line of "~" between screens. Fails the test if two words overlap.
pub fn picture(words: Str, options: Options) -> List<Text> {
  labels = words.words().list()
  layout = columns.arrange(labels.map(label => columns.entry(label.size)), options)
  var lines = List<Text>()
  for screen in layout.screens {
    if not lines.is_empty() { lines.push("~") }
    for row in screen.rows {
      var line = ""
      for index in row {
        expect line.size <= layout.cells[index].offset
        line = line.pad_end(layout.cells[index].offset) + labels[index]
      }

      lines.push(line)
    }
  }

  lines
}
