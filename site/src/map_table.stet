// The map itself, with a row for each value and a column for each booster.
import fields
import page
import extra/data_table { column }
import extra/data_table/cells { Cell }
import ./explorer
import ./rules/fate { Fate }
import ./rules/survey { Row, Survey }

const rows_per_page = 10

// Each fate has its own shape, so that its color isn't needed.
table mark(fate: Fate) -> Str {
  :landed       => "✓"
  :splashed     => "≈"
  :off_the_mark => "○"
  :too_fast     => "▼"
  :skidded      => "»"
  :tipped       => "/"
}

// A row that isn't ready has no fates and no score.
data Entry {
  value: Int,
  label: Text,
  fates: List<Fate>,
  score: Text,
  is_present: Bool,
  is_best: Bool,
}

Entry is fields.Fields

fn entry_for(survey: Survey, row: Row, best: Int?) -> Entry {
  Entry {
    value: row.value,
    label: survey.setting.show(survey.card(), row.value),
    fates: row.outcome?.fates else [],
    score: row.outcome.map(it => "{it.score.landed}/{it.score.spare_fuel.with_commas()}") else "",
    is_present: row.value == survey.present(),
    is_best: row.value == best,
  }
}

pub view MapTable(survey: Survey) {
  // The row's value and the column's field.
  var last_focused: (Int, Text)? = none

  live entries = explorer.rows.map(row => entry_for(survey, row, explorer.found?.best))
  live numbers = explorer.order.numbers(survey.mission)
  live heading = if survey.setting == :threshold {
    "{survey.card().until.gauge.label} {survey.card().until.comparison.symbol}"
  } else {
    survey.setting.label(survey.card().maneuver) else ""
  }

  // A booster's column is named by its number.
  live columns = [column("label", @heading, sortable: false)]
    + @numbers.map(number => column("{number}", "{number}", sortable: false, has_data: false))
    + [column("score", "landed/kg", sortable: false)]
  live table = data_table.table(@entries, entry => "{entry.value}", @columns)

  // The map is one stop for Tab, at this cell. It starts on the present row.
  live cursor = Cell {
    line: @entries.find_where(it => it.value == @last_focused?.0)
      else @entries.find_where(it => it.is_present)
      else 0,
    column: @columns.find_where(it => it.field == @last_focused?.1) else 0,
  }

  live stop = (@entries.get(@cursor.line)?.value, @columns[@cursor.column].field)

  fn press(event: KeyEvent) {
    if event.alt { return }
    move = cells.move_for(event.key, event.ctrl or event.meta, false) else return
    event.prevent_default()
    last = Cell { line: @entries.size - 1, column: @columns.size - 1 }
    next = @cursor.after(move, last, rows_per_page)
    Window.focus_match("#fates tbody button", next.line * @columns.size + next.column)
  }

  // A low window has room for only some of the rows. This scrolls just their box, so that it
  // doesn't take the page away from the card that's being edited.
  task center {
    restart on survey.present(), survey.setting, survey.step

    await next_draw()
    box = page.rect("#fates") else return
    rows = page.rect("#fates table") else return
    row = page.rect("#fates [aria-current=true]") else return
    top = row.y - rows.y - (box.height - row.height) / 2.0
    Window.scroll("fates", 0, top.to_int_clamped(0, Int.max_value()))
  }

  <data_table.Table
    table={@table}
    label="Fates by value"
    cards={false}
    id="fates"
    class="fates"
    tabindex="-1"
    on.keydown={press(event)}
  >
    view cell(entry, field) {
      tab_index = if @stop.0 == entry.value and @stop.1 == field { 0 } else { -1 }
      if field.to_int() is some(number) {
        fate = entry.fates.get(number - 1)
        <button
          class="plain fate"
          data-fate={fate?.name}
          aria-label="{entry.label}, booster {number}: {fate?.label else "not ready"}"
          tabindex={tab_index}
          on.focus={@last_focused = (entry.value, field)}
          on.click={explorer.choose(entry.value, number)}
        >
          if fate is some(it) { {mark(it)} }
        </button>
      } else if field == "label" {
        <button
          class="plain value"
          aria-label="Fly {entry.label}"
          aria-current={entry.is_present}
          tabindex={tab_index}
          on.focus={@last_focused = (entry.value, field)}
          on.click={explorer.choose(entry.value, none)}
        >
          {entry.label}
        </button>
      } else {
        <button
          class="plain score"
          class.best={entry.is_best}
          aria-label={if entry.score == "" { "{entry.label}: not ready" } else { none }}
          tabindex={tab_index}
          on.focus={@last_focused = (entry.value, field)}
          on.click={explorer.choose(entry.value, none)}
        >
          {entry.score} if entry.is_best { <span class="sr-only">" (best)"</span> }
        </button>
      }
    }
  </data_table.Table>
}

pub view Key() {
  <ul class="key" aria-label="Key">
    for fate in Fate.all {
      <li><span class="fate" data-fate={fate.name}>{mark(fate)}</span>{fate.label}</li>
    }
    <li>"▸ Present"</li>
    <li>"★ Best"</li>
  </ul>
}
