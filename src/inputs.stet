// Texts as clients may send them. These are stricter than the stored types, since tests and
// components that are already stored may have blank ones, and have to go on working.
import server/http
import ./camera_test { Title }
import ./equipment { Model, Models }

pub type NewTitle = Title where not it.is_blank(), "can't be blank"
pub type NewModel = Model where not it.is_blank(), "can't be blank"

pub data NewModels {
  bench: NewModel? = none,
  body: NewModel? = none,
  lens: NewModel? = none,
  card: NewModel? = none,
}

pub fn NewModels.models(self) -> Models {
  Models { bench: @bench, body: @body, lens: @lens, card: @card }
}

// Narrows a list to one build. An empty `firmware` is refused rather than ignored, or a script with
// an unset variable would read another build's verdict.
pub data OfBuild { firmware: Title? = none }
pub OfBuild is http.Query { null_is_none = false }
