// What's true of every record that the page writes. These run only as a record is read.
import ./exhibit { Exhibit }
import ./proceedings { Proceeding }

pub spec fn are_numbers_within(exhibits: [Exhibit], steps: [Proceeding], last_number: Int) -> Bool {
  (every step in steps { 1 <= step.number <= last_number }) and every exhibit in exhibits {
    every entry in exhibit.history { 1 <= entry.number <= last_number }
  }
}

// Rulings take effect in the order of their list, so the minutes have to show that same order.
pub spec fn are_numbers_rising(exhibits: [Exhibit], steps: [Proceeding]) -> Bool {
  (every later in 0..steps.size {
    every earlier in 0..later { steps[earlier].number < steps[later].number }
  })
    and every exhibit in exhibits {
      every later in 0..exhibit.history.size {
        every earlier in 0..later {
          exhibit.history[earlier].number < exhibit.history[later].number
        }
      }
    }
}

pub spec fn is_no_number_shared(exhibits: [Exhibit], steps: [Proceeding]) -> Bool {
  every later in 0..exhibits.size {
    every entry in exhibits[later].history {
      (every step in steps { step.number != entry.number }) and every earlier in 0..later {
        every other in exhibits[earlier].history { other.number != entry.number }
      }
    }
  }
}
