// One piece of equipment, and whether it may be used.
import server/store
import ./camera_test { Run }
import ./equipment { Kind, Model }

// Why a component was withdrawn: by turns, a test failed with it and passed once it alone was
// replaced. There are seven runs, or three in a withdrawal that was saved as a WithdrawalV1.
pub data Withdrawal { test_id: Text, runs: List<Run> }

pub Withdrawal is store.Row {
  version = 2
  fn upgrade(take old: WithdrawalV1) -> Withdrawal {
    Withdrawal { test_id: old.test_id, runs: [old.failure, old.pass, old.repeat] }
  }
}

data WithdrawalV1 { test_id: Text, failure: Run, pass: Run, repeat: Run }
pub WithdrawalV1 is store.Row

// A parked component is away, as on loan. It isn't under suspicion, so its results still count.
pub type Standing = in_service | parked | withdrawn(Withdrawal)

// Its times are the epoch until it has been in a reported run.
pub data Component {
  kind: Kind,
  model: Model,
  standing: Standing = :in_service,
  last_used: Moment = Moment.epoch(),
  last_passed: Moment = Moment.epoch(),
  requeue_at: Moment? = none,  // This is set while a withdrawal still has results to requeue.
}
