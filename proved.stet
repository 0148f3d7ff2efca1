// Rules that compare two calls of the package.

import ./recount { Outcome, Problem, repair }
import ./search { more_steps_find_the_same }

type Answer = returned(Outcome) | failed(Problem)

fn answer(text: [u8], budget: Size) -> Answer {
  :returned(repair(text, budget) catch problem { return :failed(problem) })
}

// A budget gives either :out_of_budget, or the answer that every larger budget gives.
pub fn a_larger_budget_changes_nothing(text: [u8], small: Size, large: Size) -> ProofOnly<Bool> {
  require small <= large
  claim result

  first = answer(text, small)
  second = answer(text, large)
  proof more_steps_find_the_same(text, small, large)
  proof_only(first is :returned(:out_of_budget(_)) or identical(first, second))
}
