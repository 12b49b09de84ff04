// Draws a listing of words, so that an example can show what it expects.

import columns { Options }

// Fails the test if two words overlap.
pub fn picture(words: Str, options: Options) -> List<Text> {
  labels = words.words().list()
  layout = columns.arrange(labels.map(label => columns.entry(label.size)), options)
  var lines = List<Text>()
  for index, cell in layout.cells {
    lines.grow_to(cell.row + 1, "")
    expect lines[cell.row].size <= cell.offset
    lines[cell.row] = lines[cell.row].pad_end(cell.offset) + labels[index]
  }

  lines
}
