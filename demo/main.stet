// A program that uses the package. It prints one menu in several ways.

import columns { Item, Options }

// A line that ends in a colon is a title.
const menu = """
  Fruit:
  apple
  apricot
  banana
  cherry
  date
  fig
  grape
  Hubbardston Nonesuch apple
  kiwi
  lemon
  lime
  mango
  Nuts:
  almond
  cashew
  hazelnut
  pecan
  walnut
  Herbs:
  basil
  dill
  mint
  sage
  thyme
  """

const repeat_mark = " (more)"

fn print_menu(heading: Str, options: Options) {
  labels = menu.lines()

  // The labels are ASCII, so each byte takes one cell of a terminal.
  items = labels.map(label => Item { width: label.size, is_title: label.ends_with(":") })
  layout = columns.arrange(items, options)

  Console.print(heading)
  for screen in layout.screens {
    Console.print("-".repeat(options.width))
    for number, row in screen.rows {
      var line = ""
      for index in row {
        cell = layout.cells[index]
        label = labels[index]
        line = line.pad_end(cell.offset)
        line += if cell.is_too_wide { label[..cell.width - 1] + ">" } else { label }
      }

      // The package only leaves room for the title itself. So a mark that you add to a repeat has
      // to be measured, as here, or counted in the title's width.
      is_repeat = number == 0 and screen.repeated_title is not none
      if is_repeat and line.size + repeat_mark.size <= options.width { line += repeat_mark }
      Console.print(line)
    }
  }

  Console.print("")
}

fn main() {
  print_menu("Down", Options { width: 44 })
  print_menu("Down, with spilling", Options { width: 44, spill: true })
  print_menu("Across, with spilling", Options { width: 44, direction: :across, spill: true })
  print_menu("Down, on small screens", Options { width: 24, height: 5 })
  print_menu("Down, in blocks", Options { width: 44, spill: true, sections: :blocks })
  print_menu("Down, in blocks, with an indent", Options {
    width: 44,
    spill: true,
    sections: :blocks,
    indent: 2,
  })

  print_menu("Down, on small screens, with titles repeated", Options {
    width: 24,
    height: 5,
    sections: :repeated_titles,
  })
}
