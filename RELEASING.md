# Keeping an importer releasable

A program that adds this package proves part of it again, on stricter terms than `stet prove` uses
here. So a change can pass its own proof, and still stop a user's release. These five rules prevent
that. Code that has an odd shape because of one says so, as in "RELEASING.md, rule 2".

Each script releases the programs in the folder of importers/ that it's named for. To find out
whether a trick is still needed, take it out and run the gate and slow/ with STET_CACHE set to an empty
folder. A cache that has seen the trick can keep proofs that a new user wouldn't find.

## 1. Leave no guard that only the claims rule out
An importer's `must not panic` refuses such a guard, though the package's own accepts it.
test/release_calls.sh guards this rule. The compiler has to see each bound for itself, so:
- Put a fact that an index or a size needs in a `where`, a plain `require`, or a short claim with a
  line to itself. Do that even if a longer claim implies it.
- State such a fact with ordinary functions, since the compiler doesn't look inside a `spec fn`.
- The compiler forgets what it knows of a list's items across a sort, or a helper that edits the
  list and isn't `inline`.
- If only the claims show that a case can't happen, fail there, and don't write `never`.

## 2. Be sparing with `proved require`
If an importer only reaches a function from a claim, and that function has a `proved require`, it
can't build a value whose type has claims. Nor can it call a helper that has one too, if code that
runs also calls that helper. The refusal says that a claim "assumes a claim that isn't confirmed".

So take a value whose type carries the fact, or use a plain `require`.
test/release_claims_on_unrun_reads.sh guards this rule, and test/release_claims_on_unrun_edits.sh
tries the same for the calls that change a group.

## 3. Let the prover see that each call returns
A claim on an importer's type can only name a call that's known to return. The refusal says "that
would be proved if its calls were known to return". test/release_claims_on_types.sh guards this rule.
- A list that grows needs a bound, or it might fill up.
- The search for this proof is short. If a `require` or a `where` is hard to meet, give it a short
  claim to go on. If a `proved require` is, make it the condition of the function's claims instead.

## 4. Keep `ProofOnly` fields out of a `Code` and a `Plan`
A program that keeps such a value in a constant can't be released. A `ProofOnly` parameter or local
is fine. test/release_constants.sh guards this rule.

## 5. Give a hard proof its steps
An importer doesn't get proofs/found/, and searches less than `stet prove --thorough` does. So a step
may be needed there and not here. Give it a comment, or `stet prove --prune` will remove it.

Any of the scripts can fail for want of a step. test/release_claims_on_promises.sh and
slow/release_claims_on_a_heal.sh rely on the package's promises, and so prove the most.
