// The lab's equipment.

pub type Kind = bench | body | lens | card

// The label on a component. It has one spelling, so that "l-1" can't be registered beside "L-1" and
// pass for a second lens.
pub type Tag = Text where is_tag(it), "must be 1 to 40 capital letters, digits or hyphens"

fn is_tag(text: Str) -> Bool {
  1 <= text.size <= 40 and text.bytes.all(c => c is 'A'..='Z' | '0'..='9' | '-')
}

pub type Model = Text where 1 <= it.char_count() <= 80

// The models that a test can run on. Where it names none, any component of that kind will do.
pub data Models {
  bench: Model? = none,
  body: Model? = none,
  lens: Model? = none,
  card: Model? = none,
}

pub fn Models.of_kind(self, kind: Kind) -> Model? {
  match kind {
    :bench => @bench
    :body => @body
    :lens => @lens
    :card => @card
  }
}

// A model that a test has yet to pass with.
pub data Owed { kind: Kind, model: Model }

// A set of equipment, which is what one run of a test uses.
pub data Rig { bench: Tag, body: Tag, lens: Tag, card: Tag }

pub fn Rig.part(self, kind: Kind) -> Tag {
  claim result == tag_of(self, kind)

  match kind {
    :bench => @bench
    :body => @body
    :lens => @lens
    :card => @card
  }
}

pub fn Rig.tags(self) -> [Tag; 4] { [@bench, @body, @lens, @card] }

pub fn Rig.has(self, tag: Str) -> Bool {
  claim result == is_part_of(tag, self)

  @bench == tag or @body == tag or @lens == tag or @card == tag
}

pub fn Rig.shares_with(self, other: Rig) -> Bool {
  other.has(@bench) or other.has(@body) or other.has(@lens) or other.has(@card)
}

pub fn Rig.replacing(self, kind: Kind, tag: Tag) -> Rig {
  match kind {
    :bench => Rig { ..self, bench: tag }
    :body => Rig { ..self, body: tag }
    :lens => Rig { ..self, lens: tag }
    :card => Rig { ..self, card: tag }
  }
}

// Claims rest on these terms, which the code never calls, so that a slip in a method above can't
// change a claim along with the code.

pub spec fn tag_of(rig: Rig, kind: Kind) -> Tag {
  match kind {
    :bench => rig.bench
    :body => rig.body
    :lens => rig.lens
    :card => rig.card
  }
}

pub spec fn is_part_of(tag: Str, rig: Rig) -> Bool {
  any kind in Kind.all { tag_of(rig, kind) == tag }
}

pub spec fn are_apart(one: Rig, other: Rig) -> Bool {
  every kind in Kind.all { not is_part_of(tag_of(one, kind), other) }
}

pub spec fn differ_only_in(replaced: Kind, one: Rig, other: Rig) -> Bool {
  every kind in Kind.all {
    (tag_of(one, kind) != tag_of(other, kind)) == (kind == replaced)
  }
}

// The test names this model for this kind, or names none.
pub spec fn allows_model(models: Models, kind: Kind, model: Model) -> Bool {
  named = match kind {
    :bench => models.bench
    :body => models.body
    :lens => models.lens
    :card => models.card
  }

  named is none or named == model
}
