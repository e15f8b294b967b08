// A saved part's Undo and Redo. undo_keys.stet has their keys.
import icons { Icon }
import json { Json }
import ./saved_part { saved_part }

// `name` tells a screen reader whose they are, where another part's may be on the same screen.
pub view UndoButtons<T: Json + Copy + Owned + Equal, Place: Copy + Owned + Equal>(
  part: saved_part<T, Place>,
  name: Str? = none,
  is_small: Bool = false,
) {
  <button
    class="ghost"
    class.small={is_small}
    aria-label={name.map(it => "Undo on {it}")}
    disabled={not part.can_undo}
    on.click={part.undo()}
  >
    <Icon name={icons.undo_2}/>"Undo"
  </button>
  <button
    class="ghost"
    class.small={is_small}
    aria-label={name.map(it => "Redo on {it}")}
    disabled={not part.can_redo}
    on.click={part.redo()}
  >
    <Icon name={icons.redo_2}/>"Redo"
  </button>
}
