// The sheet's three tables, as spreadsheet grids.
import fields
import icons { Icon }
import page
import extra/data_table { Column }
import extra/data_table/grid
import widgets/toasts
import ./aircraft { is_in_range }
import ./curve { Point }
import ./desk
import ./sheet { RunwayRow }
import ./sheet_lines { BurnLine, RunwayLine, burn_lines, figure_lines, runway_lines }

fn numbers(field: Str, label: Str, width: data_table.Width? = none) -> Column {
  data_table.column(field, label, sortable: false, width: width, numeric: true)
}

// The grid's words for a figure that it couldn't read.
const not_kept = "wasn't kept."

// What the three tables have in common.
view SheetGrid<T: fields.Fields + Owned + Copy>(
  table: data_table.table<T>,
  cursor: grid.cursor<T>,
  label: Str,
  cell: view(T, Text),
  ...div,
) {
  fn is_typing() -> Bool { page.exists("{page.id_selector(cursor.editor_id)}:focus") }

  fn click(event: PointerEvent) {
    // Opening a cell wipes the grid's own message about the one that was left.
    is_opening = event.touch or event.click_count == 2
    if is_opening and cursor.news.ends_with(not_kept) { toasts.show(cursor.news, kind: :warning) }

    // A phone has no double click and no keys to type over a cell with, so there one tap is enough.
    if event.touch and cursor.editing is none { _ = cursor.begin() }
  }

  // Leaving a cell keeps its figure, so one that's open when the screen goes couldn't be read.
  task warn_of_open_cell {
    on_exit(() => {
      if cursor.editing is some(open) { toasts.show("“{open.text}” {not_kept}", kind: :warning) }
    })

    await sleep(forever)
  }

  <grid.Grid
    table={table}
    cursor={cursor}
    label={label}
    cell={cell}
    role="presentation"
    on.click={click(event)}
    // A tap's mousedown comes after its pointerup, so the grid would go on dragging out a block,
    // and the next touch would close the open cell without keeping it.
    on.mouseup={cursor.end_drag()}
    // The browser may undo the keys of the cell that she's in, though of no other field.
    on.beforeinput={if is_typing() { event.stop_propagation() }}
    ...
  />
}

// A line only knows its row by position, and the rows may have changed since it was drawn or its
// cell was opened. So these go ahead only if every line that was seen is still the table's.
fn change_runway(seen: [RunwayLine], change: fn(edit List<RunwayRow>)) {
  desk.saved_sheet.change(it => {
    is_current = seen.all(line => it.runway.get(line.position) == line.row())
    if is_current { change(edit it.runway) } else { warn_of_stale_row() }
  })
}

fn change_burn(seen: [BurnLine], change: fn(edit List<Point>)) {
  desk.saved_sheet.change(it => {
    is_current = seen.all(line => it.burn.get(line.position) == line.row())
    if is_current { change(edit it.burn) } else { warn_of_stale_row() }
  })
}

fn warn_of_stale_row() {
  toasts.show("That row has changed meanwhile, so it was left alone. Try again.", kind: :warning)
}

pub view FiguresGrid() {
  live columns = [
    data_table.column("figure", "Figure", sortable: false),
    numbers("value", "Value", width: 84),
    data_table.column("unit", "Unit", width: 56, has_data: false),
  ]
  live table =
    data_table.table(figure_lines(desk.sheet), line => line.figure.name, @columns, is_paged: false)
  live cursor = grid.cursor(
    @table,
    can_edit: (_, field) => field == "value",
    on.edit: desk.saved_sheet.change(it => {
      for change in value { it.set(change.after.figure, change.after.value.number) }
    }),
  )

  <SheetGrid table={@table} cursor={@cursor} label="Weights and figures">
    view cell(line, field) {
      match field {
        "figure" => "{line.figure.label}"
        "unit" => <span class="muted">{line.figure.unit}</span>
        else => <b
          data-figure={line.figure}
          class.danger={not is_in_range(desk.sheet, line.figure)}
        >
          "{line.value}"
        </b>
      }
    }
  </SheetGrid>
}

pub view RunwayGrid() {
  live columns = [
    numbers("temperature", "°C"), numbers("sea_level", "Sea level"), numbers("at_1000", "1,000 m"),
    numbers("at_2000", "2,000 m"),
  ]
  live lines = runway_lines(desk.sheet.runway)
  live table = data_table.table(@lines, line => "{line.position}", @columns, is_paged: false)
  live cursor = grid.cursor(
    @table,
    can_edit: (_, _) => true,
    on.edit: change_runway(value.map(change => change.before), rows => {
      for change in value { rows[change.after.position] = change.after.row() }
    }),
  )

  <SheetGrid table={@table} cursor={@cursor} label="Runway table" class="runway">
    view cell(line, field) { <b>{@table.cell_text(line, field)}</b> }
  </SheetGrid>
  if @cursor.cell is some(current) and @lines.get(current.line) is some(line) {
    <RowButtons
      name="{line.temperature} °C"
      rows={@lines.size}
      on.duplicate={change_runway([line], rows => rows.insert(line.position, line.row()))}
      on.remove={change_runway([line], rows => _ = rows.remove(line.position))}
    />
  }
}

pub view BurnGrid() {
  live columns = [numbers("weight", "Weight, kg"), numbers("burn", "Burn, kg an hour")]
  live lines = burn_lines(desk.sheet.burn)
  live table = data_table.table(@lines, line => "{line.position}", @columns, is_paged: false)
  live cursor = grid.cursor(
    @table,
    can_edit: (_, _) => true,
    on.edit: change_burn(value.map(change => change.before), rows => {
      for change in value { rows[change.after.position] = change.after.row() }
    }),
  )

  <SheetGrid table={@table} cursor={@cursor} label="Burn table" class="burn">
    view cell(line, field) { <b>{@table.cell_text(line, field)}</b> }
  </SheetGrid>
  if @cursor.cell is some(current) and @lines.get(current.line) is some(line) {
    <RowButtons
      name="{line.weight} kg"
      rows={@lines.size}
      on.duplicate={change_burn([line], rows => rows.insert(line.position, line.row()))}
      on.remove={change_burn([line], rows => _ = rows.remove(line.position))}
    />
  }
}

// These act on the row that the cursor is in. A new row is a copy, so that the page never makes up
// figures for conditions that the table didn't cover.
view RowButtons(name: Str, rows: Int, on.duplicate, on.remove) {
  <div class="row">
    <button class="ghost small" on.click={on.duplicate()}>
      <Icon name={icons.copy_plus}/>"Copy the {name} row"
    </button>
    <button class="ghost small" disabled={rows <= 2} on.click={on.remove()}>
      <Icon name={icons.trash_2}/>"Remove the {name} row"
    </button>
  </div>
}
