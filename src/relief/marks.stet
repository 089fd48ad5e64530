// Decides whether a procedure follows the client's `must_keep` marks.
import ./household { Belonging }
import ./ledger { Ledger }
import ./protection { Protection }
import ./tables { Entry, Procedure }
import ./values { Amount }

// Applies the procedure's exemptions. Marks count only where unprotected belongings are sold, and
// they're all ignored if they would change whether the client is within `max_unprotected`.
internal fn apply_exemptions(
  belongings: [Belonging],
  stakes: [Amount],
  procedure: Procedure,
  max_rows: Size = protection.max_search_rows,
) -> Protection {
  claim protection.has_terms(result.ledger, belongings, procedure.exemptions)
  claim protection.has_stakes(result.ledger, stakes)
  claim protection.spreads_nothing(result.ledger, procedure.exemptions)
  claim meets_limit(result.ledger, procedure.entry) == meets_limit(
    protection.find(belongings, stakes, procedure.exemptions, [], max_rows).ledger,
    procedure.entry,
  )

  var marked = List<Size>()
  for at, belonging in belongings {
    if belonging.must_keep and procedure.unprotected_belongings == :sold { marked.push(at) }
  }

  followed = protection.find(belongings, stakes, procedure.exemptions, marked, max_rows)
  if marked.is_empty() or procedure.entry.max_unprotected is none { return followed }
  ignored = protection.find(belongings, stakes, procedure.exemptions, [], max_rows)
  is_open = is_within_limit(ignored.ledger, procedure.entry)
  is_open_if_followed = is_within_limit(followed.ledger, procedure.entry)
  if is_open and is_open_if_followed { return followed }

  // Marks don't open an option either, which they could by luck if `ignored` was cut short. One
  // more mark might then block it.
  Protection {
    ledger: if is_open == is_open_if_followed { followed.ledger } else { ignored.ledger },
    is_best: followed.is_best and ignored.is_best,
  }
}

fn is_within_limit(ledger: Ledger, entry: Entry) -> Bool {
  claim result == meets_limit(ledger, entry)

  most = entry.max_unprotected else return true
  ledger.rows.sum(row => row.stake - row.draws.sum()) <= most
}

pub spec fn meets_limit(ledger: Ledger, entry: Entry) -> Bool {
  if entry.max_unprotected is some(most) { ledger.unprotected_total() <= most }
}
