// The rules that compare two runs, or tie a judgment to the numbers that a user sees. Each module
// has one subject, and begins with its rules, as `pub proof fn`s.

import ./proofs/drift
import ./proofs/pairs
import ./proofs/rounding
import ./proofs/same_values
