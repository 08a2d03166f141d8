// Where the keyboard is on the map. The whole map is one stop for Tab, and the other keys move
// about within it.
import extra/data_table/cells { Cell }

const rows_per_page = 10

pub type Column = value | booster(number: Int) | score

// A cell, known by its row's value, so that it's still the same one when the rows have moved.
pub data Spot { value: Int, column: Column }

// `values` are the rows', from the top down, and `columns` are from left to right.
pub helper map_cursor(values: [Int], present: Int, columns: [Column]) {
  var last_focused: Spot? = none

  // It starts on the present row, and goes back there if its own row has gone.
  live cell = Cell {
    line: values.find_where(it => it == @last_focused?.value) else values.find(present) else 0,
    column: columns.find_where(it => it == @last_focused?.column) else 0,
  }

  pub live tab_stop =
    values.get(@cell.line).map(value => Spot { value, column: columns[@cell.column] })

  pub fn note_focus(spot: Spot) { @last_focused = spot }

  pub fn press(event: KeyEvent) {
    if event.alt { return }
    move = cells.move_for(event.key, event.ctrl or event.meta, false) else return
    event.prevent_default()
    last = Cell { line: values.size - 1, column: columns.size - 1 }
    next = @cell.after(move, last, rows_per_page)
    Window.focus_match("#fates tbody button", next.line * columns.size + next.column)
  }
}
