// What Stet's grid needs so that it works by touch, never drops a figure unannounced, and lets an
// open cell keep the browser's Undo. Each of these stands alone.
import fields
import page
import extra/data_table/grid
import widgets/toasts

// The grid's words for a figure that it couldn't read.
const not_kept = "wasn't kept."

pub helper grid_workarounds<T: fields.Fields + Owned + Copy>(cursor: grid.cursor<T>) {
  // A phone has no double click and no keys to type over a cell with, so there one tap is enough.
  pub fn open_on_tap(click: PointerEvent) {
    if click.touch and cursor.editing is none { _ = cursor.begin() }
  }

  // A tap's mousedown comes after its pointerup, so the grid would go on dragging out a block, and
  // the next touch would close the open cell without keeping it.
  pub fn end_drag_after_tap() { cursor.end_drag() }

  // Opening a cell wipes the grid's own message about the one that was left. So this repeats it as
  // a toast, and has to come before the cell is opened.
  pub fn warn_before_opening(click: PointerEvent) {
    is_opening = click.touch or click.click_count == 2
    if is_opening and cursor.news.ends_with(not_kept) { toasts.show(cursor.news, kind: :warning) }
  }

  // Leaving a cell keeps its figure, so one that's open when the screen goes couldn't be read.
  task warn_when_screen_goes {
    on_exit(() => {
      if cursor.editing is some(open) { toasts.show("“{open.text}” {not_kept}", kind: :warning) }
    })

    await sleep(forever)
  }

  // undo_keys.stet refuses the browser's Undo, so this keeps it from hearing of an open cell's.
  pub fn allow_browser_undo(input: TextEvent) {
    if page.exists("{page.id_selector(cursor.editor_id)}:focus") { input.stop_propagation() }
  }
}
