// Compares an amount with a limit, if there is one. An amount that's exactly on a limit meets it.
import ./values { Money }

pub data Comparison { actual: Money, limit: Money }

internal fn above(actual: Money, most: Money?) -> Comparison? {
  limit = try most
  if actual > limit { Comparison { actual, limit } } else { none }
}

internal fn below(actual: Money, least: Money?) -> Comparison? {
  limit = try least
  if actual < limit { Comparison { actual, limit } } else { none }
}
