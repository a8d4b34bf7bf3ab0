// One test of one firmware build, from the moment that an engineer queues it.
import ./equipment { Models }

pub type Title = Text where 1 <= it.char_count() <= 200

// The name is kept too, since a record outlasts its author's account.
pub data Person { id: Text, name: Text }

pub data Test {
  name: Title,
  firmware: Title,
  models: Models,
  queued_by: Person,
  queued_at: Moment,
  is_canceled: Bool = false,
}

pub type Status = queued | canceled

pub fn Test.status(self) -> Status {
  if @is_canceled { :canceled } else { :queued }
}
