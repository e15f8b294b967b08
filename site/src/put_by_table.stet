// "Restore the original" puts the planner's table by in the browser, so that she can bring it back.
import json
import storage
import ./saved_part { saved_part }
import ./sheet { Sheet, sarus }

const put_by_key = "put_by_aircraft"

pub helper put_by_table(in_use: saved_part<Sheet, ()>) {
  // A slot goes on holding a value that it failed to save, so this one is only read, and `restore`
  // writes to its key.
  live slot = storage.slot(put_by_key, sarus)

  pub live has_table = @slot.found is not none and not @slot.is_unreadable
  pub live can_bring_back = @has_table and in_use.value == sarus

  // The table in use has to call this whenever it catches up with other tabs.
  pub fn read_again() { @slot.read_again() }

  // Returns false, and changes nothing, if the browser can't keep the table that would be replaced.
  pub fn restore() -> Bool {
    in_use.catch_up()
    if in_use.value == sarus { return true }
    if not Storage.set(:local, put_by_key, json.encode(in_use.value)) { return false }
    in_use.change(it => it = sarus)
    true
  }

  // Returns false, and changes nothing, if it's no longer on offer. The table stays put by as well.
  pub fn bring_back() -> Bool {
    in_use.catch_up()
    if not @can_bring_back { return false }
    in_use.change(it => it = @slot.value)
    true
  }
}
