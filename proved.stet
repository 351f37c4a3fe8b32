// Gathers each feature's promises.stet, which says what its calls have to do, in terms that share
// nothing with their code. The package's users can't import this module. plain/proved.stet proves
// the same answers of the plain version.
//
// A proof is about one cost function. This one looks its answers up, so it can stand for any
// function that gives each pair an Int.
//
// `smawk.evaluate` panics only for a pair outside the lists, and other claims say that it's given
// none. The proofs that nothing panics can't connect the two, so they leave it out.
import ./best_partners { Cutting, Match, Pairing, Range, Violation }
import ./cutting/terms/promises { Prices, are_numbers, are_starts, unlimited }
import ./smawk/smawk
import ./with_proofs

part common/terms/promises
part checking/promises, checking/terms/promises, checking/terms/neighbors, checking/lemmas/neighbors
part cutting/promises
part matching/promises, matching/terms/promises
part replanning/promises, replanning/terms/promises

pub data Table { items: List<List<Int>>, partners: List<Size> }

pub fn look_up(item: List<Int>, partner: Size) -> Int { item.get(partner) else 0 }
