// Takes stock of the lab's components, for the dispatcher to choose from.
import ./dispatch { Item, Stock }
import ./equipment { Tag }
import ./state { State }

pub fn stock(state: State) -> Stock {
  // It has just the lab's components, each as it really stands.
  claim every tag: Tag { is_listed_truly(state, tag, result.items.get(tag)) }

  var all = Stock()
  for row in state.components.all() {
    invariant every tag: Tag {
      _rest.rows_left().has(tag) or is_listed_truly(state, tag, all.items.get(tag))
    }

    (tag, part) = (row.key(), row.value())
    is_busy = state.tests.count_by(it => it.running_with, tag) > 0
    all.put(Item {
      tag,
      kind: part.kind,
      model: part.model,
      availability: if part.standing is not :in_service {
        :out_of_service
      } else if is_busy {
        :busy
      } else {
        :free
      },
      last_used: part.last_used,
      last_passed: part.last_passed,
    })
  }

  all
}

spec fn is_listed_truly(state: State, tag: Tag, listed: Item?) -> Bool {
  part = state.components.row(tag) else return listed is none
  listed is some(item)
    and item.kind == part.kind
    and item.model == part.model
    and match item.availability {
      :free => part.standing is :in_service and not state.is_in_use(tag)
      :busy => part.standing is :in_service and state.is_in_use(tag)
      :out_of_service => part.standing is not :in_service
    }
}

// The stock is as the lab's components really stand, except that free ones may be held as busy.
pub spec fn is_held_stock(state: State, available: Stock) -> Bool {
  opaque

  every tag: Tag {
    listed = available.items.get(tag)
    is_listed_truly(state, tag, listed)
      or (listed is some(item)
        and item.availability is :busy
        and is_listed_truly(state, tag, Item { ..item, availability: :free }))
  }
}
