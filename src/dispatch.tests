import random
import ./fixtures { numbered, rig }

// Three free components of each kind, all of model A, after `adjust` has seen each of them.
fn three_sets(adjust: fn(edit Item)) -> Stock {
  var stock = Stock()
  for kind in Kind.all {
    for number in 1..=3 {
      var item = Item { tag: numbered(kind, number), kind, model: "A", availability: :free }
      adjust(edit item)
      stock.put(item)
    }
  }

  stock
}

pub fn with_only(tags: [Str], availability: Availability) -> Stock {
  three_sets(item => if tags.has(item.tag) { item.availability = availability })
}

const anything = Models {}

test "a first run takes the free equipment that has rested longest" {
  stock = three_sets(item => match item.tag[..] {
    "BENCH-1" => item.availability = :busy
    "BODY-1" => item.availability = :out_of_service
    "LENS-1" | "LENS-2" => item.last_used = Moment.from_ms(5)
    else => {}
  })

  expect stock.offer(:first_run, anything) == :ready(rig("2231"))
}

test "a test gets the models that it names" {
  stock = three_sets(item => if item.tag == "BODY-3" { item.model = "B" })
  expect stock.offer(:first_run, Models { body: "B" }) == :ready(rig("1311"))
  expect stock.offer(:first_run, Models { lens: "B", card: "C" }) == :lacks([:lens, :card])
}

test "a retry shares nothing with the failure, and prefers what passed lately" {
  stock = three_sets(item => if item.tag[..] is "LENS-1" | "CARD-3" {
    item.last_passed = Moment.from_ms(5)
  })

  expect stock.offer(:exchange_all(rig("1111"), []), anything) == :ready(rig("2223"))
}

test "a retry waits for a spare of the same model, and takes another only if there's none" {
  stock = three_sets(item => {
    if item.tag == "LENS-2" { item.model = "B" }
    if item.tag == "LENS-3" { item.availability = :busy }
  })

  expect stock.offer(:exchange_all(rig("1111"), []), anything) is :wait(_)
  expect stock.offer(:exchange_all(rig("1121"), []), anything) == :ready(rig("2212"))
  expect stock.offer(:exchange_all(rig("1121"), []), Models { lens: "B" }) == :ready(rig("2222"))
}

test "with one bench, the rest is exchanged once, and then the test needs another bench" {
  stock = with_only(["BENCH-2", "BENCH-3"], :out_of_service)
  expect stock.offer(:exchange_all(rig("1111"), []), anything) == :ready(rig("1222"))
  expect stock.offer(:exchange_all(rig("1111"), [rig("1222")]), anything) == :lacks([:bench])
}

test "an exact set is never varied" {
  step = each(Step.exchange_one(rig("1232")), Step.put_back(rig("1232")))
  expect with_only([], :busy).offer(step, anything) == :ready(rig("1232"))
  expect with_only(["LENS-3"], :busy).offer(step, anything) is :wait(_)
  expect with_only(["LENS-3"], :out_of_service).offer(step, anything) == :lacks([:lens])
}

test "a waiting test holds just the components that it's particular about" {
  var stock = with_only(["LENS-1"], :busy)
  stock.hold(stock.plan(:first_run, anything))
  expect stock.offer(:first_run, anything) == :ready(rig("1121"))
  stock.hold(stock.plan(:put_back(rig("1111")), anything))
  expect stock.offer(:first_run, anything) == :ready(rig("2222"))
}

test "a retry that lacks equipment gets a set apart from the earliest later failure that has one" (
  seed: u64,
) {
  var rng = random.new(seed)
  models = each(anything, Models { lens: "A" })
  stock = three_sets(item => {
    if item.tag == "LENS-3" { item.model = "B" }
    if rng.below(3) == 0 { item.availability = :out_of_service }
  })

  sets = List
    .filled_by(81, n => rig([27, 9, 3, 1].map(place => "{1 + n / place % 3}").join("")))
    .filter(set => models.lens is none or set.lens != "LENS-3")
  in_service = sets.filter(set => set.tags().all(tag => stock.item(tag).availability is :free))

  var since = List<Rig>(), is_stuck = false
  for _ in 0..30 {
    failed = sets[rng.below(sets.size)]
    if not failed.shares_with(rig("1111")) { continue }
    since.push(failed)

    // No set in service exchanges more of the first failure than this one did.
    is_stuck = is_stuck or in_service.all(set => {
      rig("1111").tags().all(tag => set.has(tag) or not failed.has(tag))
    })

    offer = stock.offer(:exchange_all(rig("1111"), since), models)
    earliest = since.first_where(later => in_service.any(set => not set.shares_with(later)))
    if not is_stuck {
      expect offer == stock.offer(:exchange_all(rig("1111"), []), models)
    } else if earliest is some(later) {
      expect offer is :ready(set) and in_service.has(set) and not set.shares_with(later)
    } else {
      expect offer is :lacks(_)
    }
  }
}

test "a retry waits for the set that's apart from a later failure, and holds it" {
  var stock = three_sets(item => match item.tag[..] {
    "BENCH-3" | "LENS-2" | "LENS-3" => item.availability = :out_of_service
    "BENCH-2" => item.availability = :busy
    else => {}
  })

  step = Step.exchange_all(rig("1111"), [rig("1222"), rig("2212")])
  expect stock.offer(step, anything) is :wait(_) and stock.offer(:first_run, anything) is :ready(_)
  stock.hold(stock.plan(step, anything))
  expect stock.item("LENS-1").availability is :busy
}
