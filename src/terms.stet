// The months that subscriptions run for.
import ./months { Month }

// Both months are included. With no `to`, it's still running.
pub data Term { from: Month, to: Month? }

pub fn Term.has(self, month: Month) -> Bool {
  @from.index <= month.index and (if @to is some(last) { month.index <= last.index } else { true })
}
