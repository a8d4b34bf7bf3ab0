// Chooses the equipment for a test's next run.
import arrays
import ./diagnosis { Step }
import ./equipment { Kind, Model, Models, Rig, Tag }

pub type Availability = free | busy | out_of_service

pub data Item {
  tag: Tag,
  model: Model,
  availability: Availability,
  last_used: Moment = Moment.epoch(),
  last_passed: Moment = Moment.epoch(),
}

// The lab's components at one moment, with a shelf for each kind.
pub type Stock { shelves: [List<Item>; 4] }

pub fn Stock.new() -> Stock { Stock { shelves: [[], [], [], []] } }

pub fn Stock.add(edit self, kind: Kind, take item: Item) { @shelves[Int(kind)].push(item) }

pub type Offer =
  | ready(Rig)
  | wait               // Some of what it needs is in a running test.
  | lacks(List<Kind>)  // It can't run until equipment of these kinds is put into service.

// What a run needs of one kind.
type Want = exactly(Tag) | any_of(model: Model?, except: Tag?)

fn Want.admits(self, item: Item) -> Bool {
  item.availability is not :out_of_service and match self {
    :exactly(tag) => item.tag == tag
    :any_of(model, except) => (model is none or model == item.model) and except != item.tag
  }
}

pub fn Stock.offer(self, step: Step, models: Models) -> Offer {
  // Only free components are prescribed, each as the kind that it is.
  claim if result is :ready(rig) {
    @has_free(:bench, rig.bench)
      and @has_free(:body, rig.body)
      and @has_free(:lens, rig.lens)
      and @has_free(:card, rig.card)
  }

  wants = @wants(step, models)
  missing = Kind.all.filter(kind => not @has(kind, wants[Int(kind)]))
  if not missing.is_empty() { return :lacks(missing) }

  // With no spare of some kind, one retry exchanges the rest. A second would show nothing new.
  if step is :exchange_all(failed, failed_since) {
    kept = Kind.all.filter(kind => wants[Int(kind)] is :exactly(_))
    is_tried = kept.size == Kind.all.size or failed_since.any(rig => {
      Kind.all.all(kind => kept.has(kind) or rig.part(kind) != failed.part(kind))
    })

    if is_tried { return :lacks(kept) }
  }

  :ready(Rig {
    bench: @pick(:bench, wants[0], step) else return :wait,
    body: @pick(:body, wants[1], step) else return :wait,
    lens: @pick(:lens, wants[2], step) else return :wait,
    card: @pick(:card, wants[3], step) else return :wait,
  })
}

spec fn Stock.has_free(self, kind: Kind, tag: Tag) -> Bool {
  any item in @shelves[Int(kind)] { item.tag == tag and item.availability is :free }
}

// Keeps the free part of what a waiting test needs from the tests behind it, which could otherwise
// take turns with its components for ever.
pub fn Stock.hold(edit self, step: Step, models: Models) {
  wants = @wants(step, models)
  for kind in Kind.all {
    // The run that it's waiting for will free one of every kind, so any at all is easily had.
    if wants[Int(kind)] is :any_of(none, none) { continue }
    held = @pick(kind, wants[Int(kind)], step) else continue
    for edit item in @shelves[Int(kind)] {
      if item.tag == held { item.availability = :busy }
    }
  }
}

fn Stock.wants(self, step: Step, models: Models) -> [Want; 4] {
  arrays.map([Kind.bench, Kind.body, Kind.lens, Kind.card], kind => match step {
    :first_run => Want.any_of(models.of_kind(kind), none)
    :exchange_all(failed, _) => @stand_in(kind, failed.part(kind), models.of_kind(kind))
    :exchange_one(rig) | :put_back(rig) => Want.exactly(rig.part(kind))
  })
}

// A spare of the same model comes first. With another model, a firmware fault that only shows on
// the first one would look like a faulty component.
fn Stock.stand_in(self, kind: Kind, tag: Tag, required: Model?) -> Want {
  original = @shelves[Int(kind)].first_where(item => item.tag == tag) else {
    panic("a component that has been in a run is never removed")
  }

  twin = Want.any_of(original.model, tag)
  if @has(kind, twin) { return twin }
  spare = Want.any_of(required, tag)
  if @has(kind, spare) { spare } else { :exactly(tag) }
}

fn Stock.has(self, kind: Kind, want: Want) -> Bool {
  @shelves[Int(kind)].any(item => want.admits(item))
}

// First runs rotate through the equipment, and retries take what passed most recently. Two faulty
// sets would otherwise keep confirming each other's failures, and the firmware would get the blame.
fn Stock.pick(self, kind: Kind, want: Want, step: Step) -> Tag? {
  claim if result is some(tag) { @has_free(kind, tag) }

  free = @shelves[Int(kind)].filter(item => item.availability is :free and want.admits(item))
  best = free.min_by(item => {
    (if step is :first_run { 0 } else { -item.last_passed.ms() }, item.last_used.ms())
  })

  best?.tag
}
