// The lab's equipment.

pub type Kind = bench | body | lens | card

// The label on a component. It has one spelling, so that "l-1" can't be registered beside "L-1" and
// pass for a second lens.
pub type Tag = Text where is_tag(it), "must be 1 to 40 capital letters, digits or hyphens"

fn is_tag(text: Str) -> Bool {
  1 <= text.size <= 40 and text.bytes.all(c => c is 'A'..='Z' | '0'..='9' | '-')
}

pub type Model = Text where 1 <= it.char_count() <= 80

pub data Component { kind: Kind, model: Model }
