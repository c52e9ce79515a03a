// Limits the work of a question about rules, since some take exponentially many steps.

// The steps of work that are left.
pub data Budget { left: Int }

pub data OverBudget {}

pub fn Budget.spend(edit self, steps: Int) {
  if steps > @left { fail OverBudget {} }
  @left -= steps
}
