import ./fixtures { rig }

fn failed(numbers: Str) -> Trial { Trial { rig: rig(numbers), outcome: :fail } }

fn passed(numbers: Str) -> Trial { Trial { rig: rig(numbers), outcome: :pass } }

// The same trials, and then two more cures of 1111 by 2111.
fn cured_twice_more(trials: List<Trial>) -> List<Trial> {
  trials + [failed("1111"), passed("2111"), failed("1111"), passed("2111")]
}

expect finding([]) == :unsettled(:first_run)
expect finding([passed("1111")]) == :passed
expect finding([failed("1111"), failed("2222")]) == :firmware_fault(0, 1)

test "failures that share even one component don't blame the firmware" {
  second = each("1222", "2122", "2212", "2221", "1111")
  expect finding([failed("1111"), failed(second)])
    == :unsettled(:exchange_all(rig("1111"), [rig(second)]))
}

test "a component is convicted once the failure has returned three times" {
  var trials: List<Trial> = [failed("1111"), passed("2222"), failed("2111"), passed("2211")]
  expect finding(trials[..2]) == :unsettled(:exchange_one(rig("2111")))
  expect finding(trials[..3]) == :unsettled(:exchange_one(rig("2211")))
  expect conviction(trials[..3], trials[3]) is none
  for _ in 0..2 {
    expect finding(trials) == :unsettled(:put_back(rig("2111")))
    expect conviction(trials, failed("2111")) is none
    trials.push(failed("2111"))
    expect finding(trials) == :unsettled(:exchange_one(rig("2211")))
    trials.push(passed("2211"))
  }

  expect finding(trials) == :unsettled(:put_back(rig("2111")))
  expect conviction(trials, failed("2111")) == Swap { kind: :body, failure: 2, pass: 3 }
}

test "a failure that doesn't return convicts nothing" {
  once: List<Trial> = [failed("1111"), passed("2222"), passed("2111")]
  trials = each(once, cured_twice_more(once))
  expect conviction(trials, passed("1111")) is none
  expect finding(trials + [passed("1111")]) == :inconclusive
}

test "a pass from before the failure isn't a cure" {
  trials: List<Trial> = [
    passed("2111"),
    failed("1111"),
    passed("2111"),
    failed("1111"),
    passed("2111"),
  ]
  expect conviction(trials, failed("1111")) is none
  expect finding(trials[..2]) == :unsettled(:exchange_one(rig("2111")))
}

test "a component that has also passed isn't convicted" {
  trials = cured_twice_more([failed("1111"), passed("1222"), passed("2111")])
  expect conviction(trials, failed("1111")) is none
}

test "of two cures, the one that's put back is the one that convicts" {
  trials = cured_twice_more([failed("1111"), passed("2111"), failed("1222"), passed("2222")])
  expect finding(trials) == :unsettled(:put_back(rig("1111")))
  expect conviction(trials, failed("1111")) == Swap { kind: :bench, failure: 0, pass: 1 }
}

test "failures that are left over from a discarded swap aren't returns" {
  trials = cured_twice_more([failed("1111"), failed("1111"), failed("1111"), passed("2111")])
  expect conviction(trials[..each(4, 6)], failed("1111")) is none
  expect conviction(trials, failed("1111")) is not none
}

// Runs what `finding` asks for, until it's settled or a component is convicted, and returns that.
fn investigate(edit trials: List<Trial>, passes: fn(Rig) -> Bool) -> Tag? {
  while finding(trials) is :unsettled(step) {
    next = match step {
      :first_run => rig("1111")
      :exchange_all(_, _) => rig("9999")
      :exchange_one(exact) | :put_back(exact) => exact
    }

    latest = Trial { rig: next, outcome: if passes(next) { :pass } else { :fail } }
    swap = conviction(trials, latest)
    trials.push(latest)
    if swap is some(found) { return next.part(found.kind) }
  }

  none
}

test "whichever of a set's components are broken, one of them is convicted" {
  mask = each(1..16)
  broken =
    Kind.all.filter(kind => ((mask >> Int(kind)) & 1) == 1).map(kind => rig("1111").part(kind))
  var trials = List<Trial>()
  culprit = investigate(edit trials, next => not broken.any(tag => next.has(tag)))
  expect culprit is some(tag) and broken.has(tag)
}

type OneToThree = Int where 1 <= it <= 3

test "from any runs, and whatever the outcomes, eleven more settle it" (
  start: List<(OneToThree, OneToThree, OneToThree, OneToThree, Outcome)>,
  outcomes: [Bool; 11],
) {
  var trials = start.map(((a, b, c, d, outcome)) => Trial { rig: rig("{a}{b}{c}{d}"), outcome })
  var count = 0
  _ = investigate(edit trials, _ => {
    expect count < 11
    count += 1
    outcomes[count - 1]
  })
}
