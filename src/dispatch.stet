// Chooses the equipment for a test's next run.
import ./diagnosis { Step }
import ./equipment { Kind, Model, Models, Rig, Tag }

pub type Availability = free | busy | out_of_service

pub data Item {
  tag: Tag,
  kind: Kind,
  model: Model,
  availability: Availability,
  last_used: Moment = Moment.epoch(),
  last_passed: Moment = Moment.epoch(),
}

// The lab's components at one moment. Each is on two shelves: one for its model, and one, with no
// model, for its whole kind. So passing over a test that has to wait takes no search.
pub type Stock { items: Map<Tag, Item>, shelves: Map<(Kind, Model?, Availability), List<Tag>> }

pub fn Stock.new() -> Stock { Stock { items: Map(), shelves: Map() } }

pub fn Stock.add(edit self, take item: Item) {
  for model in [some(item.model), none] {
    @shelves.get_or_insert((item.kind, model, item.availability), []).push(item.tag)
  }

  @items.put(item.tag, item)
}

fn Stock.make_busy(edit self, tag: Tag) {
  item = copy @item(tag)
  for model in [some(item.model), none] {
    @shelves.get_or_insert((item.kind, model, item.availability), []).retain(other => other != tag)
  }

  @add(Item { ..item, availability: :busy })
}

fn Stock.item(self, tag: Tag) -> read Item {
  @items.get(tag) else panic("a component is never unregistered")
}

pub type Offer =
  | ready(Rig)
  | wait               // Some of what it needs is in a running test.
  | lacks(List<Kind>)  // It can't run until equipment of these kinds is put into service.

// What a run needs of one kind.
type Want = exactly(Tag) | any_of(model: Model?, except: Tag?)

fn Want.is_met_by(self, item: Item) -> Bool {
  match self {
    :exactly(tag) => item.tag == tag
    :any_of(model, except) => (model is none or model == item.model) and except != item.tag
  }
}

pub fn Stock.offer(self, step: Step, models: Models) -> Offer {
  // Only free components are prescribed, each as the kind that it is.
  claim if result is :ready(rig) {
    @has_free(:bench, rig.bench)
      and @has_free(:body, rig.body)
      and @has_free(:lens, rig.lens)
      and @has_free(:card, rig.card)
  }

  wants = @wants(step, models)
  supply = Kind.all.map(kind => @supply(kind, wants[Int(kind)]))
  missing = Kind.all.filter(kind => supply[Int(kind)] is :out_of_service)
  if not missing.is_empty() { return :lacks(missing) }

  // With no spare of some kind, one retry exchanges the rest. A second would show nothing new.
  if step is :exchange_all(failed, failed_since) {
    kept = Kind.all.filter(kind => wants[Int(kind)] is :exactly(_))
    is_tried = kept.size == Kind.all.size or failed_since.any(rig => {
      Kind.all.all(kind => kept.has(kind) or rig.part(kind) != failed.part(kind))
    })

    if is_tried { return :lacks(kept) }
  }

  if supply.has(:busy) { return :wait }
  :ready(Rig {
    bench: @pick(:bench, wants[Int(Kind.bench)], step),
    body: @pick(:body, wants[Int(Kind.body)], step),
    lens: @pick(:lens, wants[Int(Kind.lens)], step),
    card: @pick(:card, wants[Int(Kind.card)], step),
  })
}

spec fn Stock.has_free(self, kind: Kind, tag: Tag) -> Bool {
  @items.get(tag) is some(item) and item.kind == kind and item.availability is :free
}

// Keeps the free part of what a waiting test needs from the tests behind it, which could otherwise
// take turns with its components for ever.
pub fn Stock.hold(edit self, step: Step, models: Models) {
  wants = @wants(step, models)
  for kind in Kind.all {
    // The run that it's waiting for will free one of every kind, so any at all is easily had.
    want = wants[Int(kind)]
    if want is :any_of(none, none) or @supply(kind, want) is not :free { continue }
    @make_busy(@pick(kind, want, step))
  }
}

fn Stock.wants(self, step: Step, models: Models) -> List<Want> {
  Kind.all.map(kind => match step {
    :first_run => Want.any_of(models.of_kind(kind), none)
    :exchange_all(failed, _) => @stand_in(kind, failed.part(kind), models.of_kind(kind))
    :exchange_one(rig) | :put_back(rig) => Want.exactly(rig.part(kind))
  })
}

// A spare of the same model comes first. With another model, a firmware fault that only shows on
// the first one would look like a faulty component.
fn Stock.stand_in(self, kind: Kind, tag: Tag, required: Model?) -> Want {
  for model in [some(@item(tag).model), required] {
    spare = Want.any_of(model, tag)
    if @supply(kind, spare) is not :out_of_service { return spare }
  }

  :exactly(tag)
}

// How available the most available component that would do is.
fn Stock.supply(self, kind: Kind, want: Want) -> Availability {
  match want {
    :exactly(tag) => @item(tag).availability
    :any_of(model, except) => {
      for availability in [Availability.free, Availability.busy] {
        shelf = @shelves.get((kind, model, availability)) else continue
        if shelf.any(tag => except != tag) { return availability }
      }

      :out_of_service
    }
  }
}

// First runs rotate through the equipment, and retries take what passed most recently. Two faulty
// sets would otherwise keep confirming each other's failures, and the firmware would get the blame.
fn Stock.pick(self, kind: Kind, want: Want, step: Step) -> Tag {
  claim @has_free(kind, result)

  var best: Tag? = none, best_rank = (0, 0)
  for tag, item in @items {
    if item.kind != kind or item.availability is not :free or not want.is_met_by(item) { continue }
    rank = (if step is :first_run { 0 } else { -item.last_passed.ms() }, item.last_used.ms())
    if best is none or rank < best_rank {
      best = tag
      best_rank = rank
    }
  }

  best else panic("the caller has checked the supply")
}
