// Finds every item's cheapest partner in a second list, without pricing every pair.
//
// The costs have to meet the uncrossing condition, also known as the Monge condition. For an item a
// before an item b, and a partner x before a partner y:
//
//     cost(a, x) + cost(b, y) <= cost(a, y) + cost(b, x)
//
// Each feature has a folder, with its calls in calls.stet.
//
// Each call passes 0 for `proving` (see smawk/smawk.stet), which spares a program the package's
// proofs. with_proofs.stet has the same calls with 1.

pub module

import ./checking/exact
import ./combining/search as combining
import ./combining/terms/promises { is_convex }
import ./cutting/lemmas/terms_agree { count_needs_room, outcomes_agree }
import ./cutting/search as cutting
import ./cutting/terms/promises as prices { Prices, is_int, unlimited }
import ./smawk/smawk

part common/finite, common/range, common/terms/range
part checking/calls, checking/search, checking/terms/search
part combining/calls
part cutting/calls
part matching/calls, matching/search, matching/search/runs, matching/search/sections
part matching/terms/search, matching/terms/runs, matching/terms/sections
part matching/lemmas/runs, matching/lemmas/sections
part replanning/calls, replanning/search, replanning/terms/search
