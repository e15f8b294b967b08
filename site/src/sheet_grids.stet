// The sheet's three tables, as spreadsheet grids.
import fields
import icons { Icon }
import extra/data_table { Column }
import extra/data_table/grid
import widgets/toasts
import ./aircraft { is_in_range }
import ./desk
import ./grid_workarounds { grid_workarounds }
import ./sheet_lines { RowLine, burn_lines, figure_lines, runway_lines }

fn numbers(field: Str, label: Str, width: data_table.Width? = none) -> Column {
  data_table.column(field, label, sortable: false, width: width, numeric: true)
}

// What the three tables have in common.
view SheetGrid<T: fields.Fields + Owned + Copy>(
  table: data_table.table<T>,
  cursor: grid.cursor<T>,
  label: Str,
  cell: view(T, Text),
  ...div,
) {
  live workarounds = grid_workarounds(cursor)

  <grid.Grid
    table={table}
    cursor={cursor}
    label={label}
    cell={cell}
    role="presentation"
    on.click={
      @workarounds.warn_before_opening(event)
      @workarounds.open_on_tap(event)
    }
    on.mouseup={@workarounds.end_drag_after_tap()}
    on.beforeinput={@workarounds.allow_browser_undo(event)}
    ...
  />
}

pub view FiguresGrid() {
  live columns = [
    data_table.column("figure", "Figure", sortable: false),
    numbers("value", "Value", width: 84),
    data_table.column("unit", "Unit", width: 56, has_data: false),
  ]
  live table =
    data_table.table(figure_lines(desk.sheet), line => line.figure.name, @columns, is_paged: false)
  live cursor = grid.cursor(
    @table,
    can_edit: (_, field) => field == "value",
    on.edit: desk.saved_sheet.change(it => {
      for change in value { it.set(change.after.figure, change.after.value.number) }
    }),
  )

  <SheetGrid table={@table} cursor={@cursor} label="Weights and figures">
    view cell(line, field) {
      match field {
        "figure" => "{line.figure.label}"
        "unit" => <span class="muted">{line.figure.unit}</span>
        else => <b
          data-figure={line.figure}
          class.danger={not is_in_range(desk.sheet, line.figure)}
        >
          "{line.value}"
        </b>
      }
    }
  </SheetGrid>
}

pub view RunwayGrid() {
  live columns = [
    numbers("temperature", "°C"), numbers("sea_level", "Sea level"), numbers("at_1000", "1,000 m"),
    numbers("at_2000", "2,000 m"),
  ]

  <RowsGrid
    lines={runway_lines(desk.sheet.runway)}
    columns={@columns}
    label="Runway table"
    class="runway"
  />
}

pub view BurnGrid() {
  live columns = [numbers("weight", "Weight, kg"), numbers("burn", "Burn, kg an hour")]

  <RowsGrid lines={burn_lines(desk.sheet.burn)} columns={@columns} label="Burn table" class="burn"/>
}

// A grid whose every cell can be changed, and buttons for the row that its cursor is in.
view RowsGrid<Line: fields.Fields + Owned + Copy + RowLine>(
  lines: [Line],
  columns: [Column],
  label: Str,
  ...div,
) {
  live table = data_table.table(lines, line => "{line.index()}", columns, is_paged: false)
  live cursor = grid.cursor(
    @table,
    can_edit: (_, _) => true,
    on.edit: change_rows(value.map(change => change.before), rows => {
      for change in value { rows[change.after.index()] = change.after.row() }
    }),
  )

  <SheetGrid table={@table} cursor={@cursor} label={label} ...>
    view cell(line, field) { <b>{@table.cell_text(line, field)}</b> }
  </SheetGrid>
  if @cursor.cell is some(current) and lines.get(current.line) is some(line) {
    <RowButtons
      name={line.name()}
      rows={lines.size}
      on.duplicate={change_rows([line], rows => rows.insert(line.index(), line.row()))}
      on.remove={change_rows([line], rows => _ = rows.remove(line.index()))}
    />
  }
}

// A line only knows its row by position, and the rows may have changed since it was drawn or its
// cell was opened. So this goes ahead only if every line that was seen is still the table's.
fn change_rows<Line: RowLine>(seen: [Line], change: fn(edit List<Line.Row>)) {
  desk.saved_sheet.change(sheet => {
    var rows = Line.rows_of(sheet)
    is_current = seen.all(line => rows.get(line.index()) == line.row())
    if is_current { change(edit rows) } else { warn_of_stale_row() }
    Line.set_rows(edit sheet, rows)
  })
}

fn warn_of_stale_row() {
  toasts.show("That row has changed meanwhile, so it was left alone. Try again.", kind: :warning)
}

// A new row is a copy, so that the page never makes up figures for conditions that the table didn't
// cover.
view RowButtons(name: Str, rows: Int, on.duplicate, on.remove) {
  <div class="row">
    <button class="ghost small" on.click={on.duplicate()}>
      <Icon name={icons.copy_plus}/>"Copy the {name} row"
    </button>
    <button class="ghost small" disabled={rows <= 2} on.click={on.remove()}>
      <Icon name={icons.trash_2}/>"Remove the {name} row"
    </button>
  </div>
}
