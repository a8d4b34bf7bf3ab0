// One piece of equipment, and whether it may be used.
import ./camera_test { Run }
import ./equipment { Kind, Model }

// Why a component was withdrawn: a test failed with it, passed once it alone was replaced, and
// failed again when it was put back.
pub data Withdrawal { test_id: Text, failure: Run, pass: Run, repeat: Run }

// A parked component is away, as on loan. It isn't under suspicion, so its results still count.
pub type Standing = in_service | parked | withdrawn(Withdrawal)

// Its times are the epoch until it has been in a reported run.
pub data Component {
  kind: Kind,
  model: Model,
  standing: Standing = :in_service,
  last_used: Moment = Moment.epoch(),
  last_passed: Moment = Moment.epoch(),
  requeue_at: Moment? = none,  // This is set while a withdrawal still has results to requeue.
}
