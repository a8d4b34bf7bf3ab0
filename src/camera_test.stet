// One test of one firmware build, from the moment that an engineer queues it.
import ./equipment { Models, Rig }

pub type Title = Text where 1 <= it.char_count() <= 200

// The name is kept too, since a record outlasts its author's account.
pub data Person { id: Text, name: Text }

// A run that an operator has claimed, with the equipment that was prescribed for it.
pub data Assignment { id: Text, rig: Rig, operator: Person, claimed_at: Moment }

pub data Test {
  name: Title,
  firmware: Title,
  models: Models,
  queued_by: Person,
  queued_at: Moment,
  is_canceled: Bool = false,
  running: Assignment? = none,
}

pub type Status = queued | running | canceled

pub fn Test.status(self) -> Status {
  if @running is not none { return :running }
  if @is_canceled { :canceled } else { :queued }
}
