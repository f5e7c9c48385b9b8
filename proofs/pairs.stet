// Proves that the pairs in one call for ratios don't affect each other.

import ../src/comparison { Comparison }
import ../src/ratio { Pair }
import ../src/ratio_run { checked_ratios, plain_ratios }
import ../src/scans { LinearLimit, Scans }

// A pair gets the answer that it would if it were asked alone, in both kinds of run.
pub proof fn other_pairs_change_no_answer(
  scans: Scans,
  limit: LinearLimit,
  comparison: Comparison,
  pairs: [Pair],
  i: Size,
) {
  require not scans.is_empty(), i < pairs.size

  claim plain_ratios(scans, limit, comparison.tolerance, pairs).answers[i]
    == plain_ratios(scans, limit, comparison.tolerance, [pairs[i]]).answers[0]
  claim if checked_ratios(scans, limit, comparison, pairs) returns together {
    if checked_ratios(scans, limit, comparison, [pairs[i]]) returns alone {
      together.answers[i] == alone.answers[0]
    }
  }
}
