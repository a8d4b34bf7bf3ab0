// Chooses the equipment for a test's next run.
import ./camera_test { Purpose }
import ./diagnosis { Step }
import ./equipment { Kind, Model, Models, Owed, Rig, Tag, allows_model, tag_of }

// A component is busy if it's in a running test, or if a waiting test is keeping it.
pub type Availability = free | busy | out_of_service

pub data Item {
  tag: Tag,
  kind: Kind,
  model: Model,
  availability: Availability,
  last_used: Moment = Moment.epoch(),
  last_passed: Moment = Moment.epoch(),
}

type Label = (Kind, Model?, Availability)
type Shelves { tags: Map<Label, List<Tag>> = Map() }

spec fn Shelves.has(self, label: Label, tag: Tag) -> Bool {
  @tags.get(label) is some(shelf) and shelf.has(tag)
}

fn Item.labels(self) -> [Label; 2] {
  [(@kind, @model, @availability), (@kind, none, @availability)]
}

fn Shelves.add(edit self, item: Item) {
  claim every label: Label {
    every tag: Tag {
      @has(label, tag)
        == ((old self).has(label, tag) or (tag == item.tag and item.belongs_on(label)))
    }
  }

  for label in item.labels() { @tags.get_or_insert(label, []).push(item.tag) }
}

fn Shelves.remove(edit self, item: Item) {
  claim every label: Label {
    every tag: Tag {
      @has(label, tag)
        == ((old self).has(label, tag) and not (tag == item.tag and item.belongs_on(label)))
    }
  }

  for label in item.labels() {
    @tags.get_or_insert(label, []).retain(tag => tag != item.tag)
  }
}

// The lab's components at one moment. Each is on two shelves: one for its model, and one, with no
// model, for its whole kind. So passing over a test that has to wait takes no search.
pub type Stock { pub readonly items: Map<Tag, Item>, shelves: Shelves }
  claim every tag, item in @items { item.tag == tag }
  // The shelves are never out of step with the items.
  claim every label: Label {
    every tag: Tag {
      @shelves.has(label, tag) == (@items.get(tag) is some(item) and item.belongs_on(label))
    }
  }

spec fn Item.belongs_on(self, label: Label) -> Bool {
  (kind, model, availability) = label
  @kind == kind and (model is none or model == @model) and @availability == availability
}

pub fn Stock.new() -> Stock { Stock { items: Map(), shelves: Shelves {} } }

// Adds an item, in place of any that has its tag.
pub fn Stock.put(edit self, take item: Item) {
  claim every tag: Tag {
    @items.get(tag) == if tag == (old item).tag { some(old item) } else { (old @items).get(tag) }
  }

  if @items.get(item.tag) is some(earlier) { @shelves.remove(earlier) }
  @shelves.add(item)
  @items.put(item.tag, item)
}

fn Stock.item(self, tag: Tag) -> read Item {
  @items.get(tag) else panic("a component is never unregistered")
}

// The models for a first run. Of each kind that the test doesn't name, that's the first model that
// it owes and that's in service, even if it's busy.
pub fn Stock.with_owed(self, named: Models, owed: [Owed]) -> Models {
  claim every kind in Kind.all {
    if named.of_kind(kind) is none
        and any one in owed { one.kind == kind and @is_in_service(one) } {
      any one in owed {
        one.kind == kind and @is_in_service(one) and result.of_kind(kind) == one.model
      }
    } else {
      result.of_kind(kind) == named.of_kind(kind)
    }
  }

  Models {
    bench: named.bench else @first_in_service(:bench, owed),
    body: named.body else @first_in_service(:body, owed),
    lens: named.lens else @first_in_service(:lens, owed),
    card: named.card else @first_in_service(:card, owed),
  }
}

fn Stock.first_in_service(self, kind: Kind, owed: [Owed]) -> Model? {
  first = owed.first_where(one => {
    one.kind == kind and @supply(kind, :any_of(one.model, none)) is not :out_of_service
  })

  first?.model
}

spec fn Stock.is_in_service(self, owed: Owed) -> Bool {
  any _, item in @items {
    item.kind == owed.kind and item.model == owed.model and item.availability is not :out_of_service
  }
}

// What a run needs of one kind.
pub type Want = exactly(Tag) | any_of(model: Model?, except: Tag?)

fn Want.is_met_by(self, item: Item) -> Bool {
  match self {
    :exactly(tag) => item.tag == tag
    :any_of(model, except) => (model is none or model == item.model) and except != item.tag
  }
}

// What a test's next run needs of each kind, given what's in service. `lacks` has the kinds that it
// can't get.
pub type Plan { pub readonly purpose: Purpose, wants: List<Want>, lacks: List<Kind> }

fn Plan.want(self, kind: Kind) -> read Want { @wants[Int(kind)] }

pub type Offer =
  | ready(Rig)
  | wait(Plan)         // Some of what it needs is busy.
  | lacks(List<Kind>)  // It can't run until equipment of these kinds is put into service.

pub fn Stock.offer(self, step: Step, models: Models) -> Offer {
  // Only free components are prescribed, each as the kind that it is.
  claim if result is :ready(rig) { @has_all_free(rig) }

  // It's the set that the step calls for.
  claim if result is :ready(rig) {
    match step {
      :first_run => @has_models(rig, models)
      :exchange_one(exact) | :put_back(exact) => rig == exact
      :exchange_all(failed, failed_since) => if @has_models(failed, models)
          and every later in failed_since { @has_models(later, models) } {
        @has_models(rig, models)
      }
    }
  }

  // `exchange_all` replaces each component of the first failure that has a spare in service. Only
  // a test that's stuck there may replace all of a later failure instead.
  claim if result is :ready(rig) and step is :exchange_all(failed, failed_since) {
    (every kind in Kind.all {
      if @has_spare(kind, failed, models) { tag_of(rig, kind) != tag_of(failed, kind) }
    })
      or (@is_stuck(failed, failed_since, models) and any later in failed_since {
        @is_earliest_with_spares(later, failed_since, models)
          and every kind in Kind.all { tag_of(rig, kind) != tag_of(later, kind) }
      })
  }

  // A test never lacks equipment while a set in service could show the firmware's fault.
  claim if result is :lacks(_) and step is :exchange_all(failed, failed_since) {
    not @has_spares(failed, models)
      and every later in failed_since { not @has_spares(later, models) }
  }

  // It offers a set whenever the equipment for one is free.
  claim if @can_equip(step, models) { result is :ready(_) }

  plan = @plan(step, models)
  if not plan.lacks.is_empty() { return :lacks(plan.lacks) }
  if Kind.all.any(kind => @supply(kind, plan.want(kind)) is :busy) { return :wait(plan) }
  :ready(Rig {
    bench: @pick(:bench, plan),
    body: @pick(:body, plan),
    lens: @pick(:lens, plan),
    card: @pick(:card, plan),
  })
}

// The kinds of equipment that a run can't get, however long it waits.
pub fn Stock.lacks(self, step: Step, models: Models) -> List<Kind> {
  claim if step is :exchange_all(failed, failed_since) and not result.is_empty() {
    not @has_spares(failed, models)
      and every later in failed_since { not @has_spares(later, models) }
  }

  @plan(step, models).lacks
}

fn Stock.plan(self, step: Step, models: Models) -> Plan {
  purpose = camera_test.purpose_of(step)
  match step {
    :first_run => @plan_with(purpose, Kind.all.map(kind => Want.any_of(models.of_kind(kind), none)))
    :exchange_one(rig) | :put_back(rig) =>
      @plan_with(purpose, Kind.all.map(kind => Want.exactly(rig.part(kind))))
    :exchange_all(failed, failed_since) => @plan_exchange_all(failed, failed_since, models)
  }
}

fn Stock.plan_with(self, purpose: Purpose, take wants: List<Want>) -> Plan {
  lacks = Kind.all.filter(kind => @supply(kind, wants[Int(kind)]) is :out_of_service)
  Plan { purpose, wants, lacks }
}

// Any two failures that share nothing blame the firmware. So a test that lacks the equipment to
// exchange its first failure turns to the earliest later one that has a spare for every component.
fn Stock.plan_exchange_all(self, failed: Rig, failed_since: List<Rig>, models: Models) -> Plan {
  claim if @can_equip(:exchange_all(failed, failed_since), models) {
    result.lacks.is_empty()
      and @exchanges(result.wants, failed, models)
      and @has_free_spares(result.wants)
  }

  claim @exchanges(result.wants, failed, models)
    or (@is_stuck(failed, failed_since, models) and any later in failed_since {
      @is_earliest_with_spares(later, failed_since, models)
        and @exchanges(result.wants, later, models)
    })

  claim if not result.lacks.is_empty() {
    not @has_spares(failed, models)
      and every later in failed_since { not @has_spares(later, models) }
  }

  plan = @plan_for_first_failure(failed, failed_since, models)
  if plan.lacks.is_empty() { return plan }
  later = failed_since.first_where(rig => @can_exchange_all(rig, models)) else return plan
  Plan { purpose: :exchange_all, wants: @stand_ins(later, models), lacks: [] }
}

fn Stock.plan_for_first_failure(
  self,
  failed: Rig,
  failed_since: List<Rig>,
  models: Models,
) -> Plan {
  claim if @can_equip(:exchange_all(failed, failed_since), models) { result.lacks.is_empty() }
  claim if not result.lacks.is_empty() { @is_stuck(failed, failed_since, models) }

  var plan = @plan_with(:exchange_all, @stand_ins(failed, models))
  if not plan.lacks.is_empty() { return plan }

  // With no spare of some kind, one retry exchanges the rest.
  kept = Kind.all.filter(kind => plan.want(kind) is :exactly(_))
  prove every kind in Kind.all {
    if kept.has(kind) { not @has_spare(kind, failed, models) }
  }

  prove kept.is_empty() or any kind in Kind.all { kept.has(kind) }
  prove if @can_equip(:exchange_all(failed, failed_since), models) {
    every kind in Kind.all { not kept.has(kind) }
  }

  if shows_nothing_new(kept, failed, failed_since) { plan.lacks = kept }
  plan
}

// A retry that keeps these kinds would exchange nothing, or only what a later failure already has.
fn shows_nothing_new(kept: [Kind], failed: Rig, failed_since: [Rig]) -> Bool {
  claim if result {
    (every kind in Kind.all { kept.has(kind) }) or any later in failed_since {
      every kind in Kind.all {
        kept.has(kind) or tag_of(later, kind) != tag_of(failed, kind)
      }
    }
  }

  Kind.all.all(kind => kept.has(kind)) or failed_since.any(rig => {
    Kind.all.all(kind => kept.has(kind) or rig.part(kind) != failed.part(kind))
  })
}

fn Stock.can_exchange_all(self, failed: Rig, models: Models) -> Bool {
  claim result == @has_spares(failed, models)

  Kind.all.all(kind => {
    @supply(kind, :any_of(models.of_kind(kind), failed.part(kind))) is not :out_of_service
  })
}

fn Stock.stand_ins(self, failed: Rig, models: Models) -> List<Want> {
  claim @exchanges(result, failed, models)
  claim if @can_equip(:exchange_all(failed, []), models) { @has_free_spares(result) }

  Kind.all.map(kind => @stand_in(kind, failed.part(kind), models.of_kind(kind)))
}

// A spare of the same model comes first. With another model, a firmware fault that only shows on
// the first one would look like a faulty component.
fn Stock.stand_in(self, kind: Kind, tag: Tag, required: Model?) -> Want {
  for model in [some(@item(tag).model), required] {
    spare = Want.any_of(model, tag)
    if @supply(kind, spare) is not :out_of_service { return spare }
  }

  :exactly(tag)
}

// What a waiting test is waiting for.
pub fn Stock.busy_wants(self, plan: Plan) -> List<(Kind, Want)> {
  Kind.all.filter_map(kind => {
    if @supply(kind, plan.want(kind)) is :busy { (kind, copy plan.want(kind)) } else { none }
  })
}

// Keeps the free part of what a waiting test needs from the tests behind it, which could otherwise
// take turns with its components for ever.
pub fn Stock.hold(edit self, plan: Plan) {
  claim @is_held_from(old self)

  for kind in Kind.all {
    // The run that it's waiting for will free one of every kind, so any at all is easily had.
    want = plan.want(kind)
    if want is :any_of(none, none) or @supply(kind, want) is not :free { continue }
    @put(Item { ..@item(@pick(kind, plan)), availability: :busy })
  }
}

// How available the most available component that would do is.
fn Stock.supply(self, kind: Kind, want: Want) -> Availability {
  claim if want is :exactly(tag) { @items.get(tag)?.availability == result }
  claim if want is :any_of(_, _) {
    result
      == if @has_any(kind, want, :free) {
        Availability.free
      } else if @has_any(kind, want, :busy) {
        Availability.busy
      } else {
        Availability.out_of_service
      }
  }

  match want {
    :exactly(tag) => @item(tag).availability
    :any_of(model, except) => {
      for availability in [Availability.free, Availability.busy] {
        shelf = @shelves.tags.get((kind, model, availability)) else continue
        if shelf.any(tag => except != tag) { return availability }
      }

      :out_of_service
    }
  }
}

// First runs rotate through the equipment, and retries take what passed most recently. Two faulty
// sets would otherwise keep confirming each other's failures, and the firmware would get the blame.
fn Stock.pick(self, kind: Kind, plan: Plan) -> Tag {
  claim @has_free(kind, result) and plan.want(kind).is_met_by(@items[result])

  want = plan.want(kind)
  var best: Tag? = none, best_rank = (0, 0)
  for tag, item in @items {
    if item.kind != kind or item.availability is not :free or not want.is_met_by(item) { continue }
    rank =
      (if plan.purpose is :first_run { 0 } else { -item.last_passed.ms() }, item.last_used.ms())
    if best is none or rank < best_rank {
      best = tag
      best_rank = rank
    }
  }

  best else panic("the caller has checked the supply")
}

// The terms of the claims above.

spec fn Stock.has_free(self, kind: Kind, tag: Tag) -> Bool {
  @items.get(tag) is some(item) and item.kind == kind and item.availability is :free
}

pub spec fn Stock.has_all_free(self, rig: Rig) -> Bool {
  every kind in Kind.all { @has_free(kind, tag_of(rig, kind)) }
}

pub spec fn Stock.has_models(self, rig: Rig, models: Models) -> Bool {
  every kind in Kind.all {
    @items.get(tag_of(rig, kind)) is some(item) and allows_model(models, kind, item.model)
  }
}

spec fn Stock.has_any(self, kind: Kind, want: Want, availability: Availability) -> Bool {
  any _, item in @items {
    item.kind == kind and item.availability == availability and want.is_met_by(item)
  }
}

spec fn Item.is_spare(self, failed: Rig, models: Models) -> Bool {
  @tag != tag_of(failed, @kind)
    and @availability is not :out_of_service
    and allows_model(models, @kind, @model)
}

spec fn Stock.has_spare(self, kind: Kind, failed: Rig, models: Models) -> Bool {
  any _, item in @items { item.kind == kind and item.is_spare(failed, models) }
}

spec fn Stock.has_spares(self, failed: Rig, models: Models) -> Bool {
  every kind in Kind.all { @has_spare(kind, failed, models) }
}

// Each want leaves out this failure's component, unless that has no spare. It asks for a twin, or
// for what the test names.
spec fn Stock.exchanges(self, wants: [Want], failed: Rig, models: Models) -> Bool {
  wants.size == Kind.all.size and every kind in Kind.all {
    match wants[Int(kind)] {
      :any_of(model, except) => except == tag_of(failed, kind)
        and (model == @items.get(tag_of(failed, kind))?.model or model == models.of_kind(kind))
      :exactly(tag) => tag == tag_of(failed, kind) and not @has_spare(kind, failed, models)
    }
  }
}

spec fn Stock.has_free_spares(self, wants: [Want]) -> Bool {
  wants.size == Kind.all.size and every kind in Kind.all {
    wants[Int(kind)] is :any_of(_, _) and @has_any(kind, wants[Int(kind)], :free)
  }
}

spec fn Stock.is_earliest_with_spares(self, failed: Rig, among: [Rig], models: Models) -> Bool {
  @has_spares(failed, models) and any at, rig in among {
    rig == failed and every earlier in 0..at { not @has_spares(among[earlier], models) }
  }
}

// Some kind has no spare, and exchanging just the others is impossible or has already failed.
spec fn Stock.is_stuck(self, failed: Rig, failed_since: [Rig], models: Models) -> Bool {
  not @has_spares(failed, models)
    and ((every kind in Kind.all { not @has_spare(kind, failed, models) })
      or (any kind in Kind.all {
        not @has_spare(kind, failed, models)
          and @items.get(tag_of(failed, kind))?.availability == :out_of_service
      })
      or any later in failed_since {
        every kind in Kind.all {
          if @has_spare(kind, failed, models) { tag_of(later, kind) != tag_of(failed, kind) }
        }
      })
}

pub spec fn Stock.can_equip(self, step: Step, models: Models) -> Bool {
  match step {
    :first_run => every kind in Kind.all {
      any tag, item in @items {
        @has_free(kind, tag) and allows_model(models, kind, item.model)
      }
    }
    :exchange_one(rig) | :put_back(rig) => @has_all_free(rig)
    // Each component has a free twin, and no retry has exchanged them all yet.
    :exchange_all(failed, failed_since) => (every kind in Kind.all {
      any tag, item in @items {
        @has_free(kind, tag)
          and tag != tag_of(failed, kind)
          and @items.get(tag_of(failed, kind))?.model == item.model
      }
    })
      and every rig in failed_since {
        any kind in Kind.all { tag_of(rig, kind) == tag_of(failed, kind) }
      }
  }
}

// These are the same items as before, though some free ones may have been marked busy.
pub spec fn Stock.is_held_from(self, before: Stock) -> Bool {
  every tag: Tag {
    match (before.items.get(tag), @items.get(tag)) {
      (some(was), some(item)) =>
        item == was or (was.availability is :free and item == Item { ..was, availability: :busy })
      (was, item) => was is none and item is none
    }
  }
}
