// A finger on a slider or the diagram may turn out to be scrolling or zooming the page. So its
// figure is only shown, and is neither saved nor part of a step, until it's kept.
import ./route { Field, Route }

pub data Tried { field: Field, text: Text }

pub helper finger_trial(on.keep: Tried) {
  var tried: Tried? = none

  pub fn show(field: Field, text: Str) { @tried = Tried { field, text } }

  pub fn keep() {
    if @tried.take() is some(kept) { on.keep(kept) }
  }

  pub fn drop() { @tried = none }

  pub fn laid_over(take saved: Route) -> Route {
    if @tried is some(it) { saved.text(it.field) = it.text }
    saved
  }
}
