// Runs some of the workloads at full size. A wrong answer or an unexpected refusal fails it.

import ../test/workloads/passing_rows { come_and_go }
import ../test/workloads/shared_cells { share_text }
import ../test/workloads/typos { Attempt, move_to_zip, recode_survey }

fn main() {
  come_and_go(1000)
  share_text(10_000, 100_000)
  for attempt in [Attempt.known, Attempt.mistyped] {
    for is_split in [false, true] { move_to_zip(attempt, is_split, 200_000) }
    recode_survey(attempt, 50, 100_000)
  }
}
