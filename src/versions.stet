// Makes one order of the versions that a client has sent under its number.
import time { Date }
import ./documents { Client, Order, OrderLine, Origin, Version }
import ./lineage

// The positions of two versions that differ, with nothing to say which is the later.
pub data Clash { first: Int, second: Int }

spec fn is_before(ours: Date?, theirs: Date?) -> Bool {
  ours is some(early) and theirs is some(late) and early < late
}

spec fn can_be_ranked(versions: [Version]) -> Bool {
  every at, one in versions {
    every other in versions[..at] {
      one.order == other.order
        or is_before(one.issued, other.issued)
        or is_before(other.issued, one.issued)
    }
  }
}

// Every other version is a copy of this one, or is older.
spec fn is_latest(version: Version, versions: [Version]) -> Bool {
  every other in versions {
    other.order == version.order or is_before(other.issued, version.issued)
  }
}

// All that a draft has to keep to is as `stated` has it.
spec fn has_terms_of(order: Order, stated: Order) -> Bool {
  order == Order { ..stated, client: order.client, lines: order.lines, left_out: order.left_out }
    and order.lines.size == stated.lines.size
    and lineage.starts_with(order.lines, stated.lines)
}

pub fn current(versions: [Version]) -> Order {
  require not versions.is_empty()
  claim succeeds == can_be_ranked(versions)
  claim if succeeds {
    any version in versions {
      is_latest(version, versions) and has_terms_of(result, version.order)
    }
  }

  check_dates(versions)
  if versions.all(version => version.order == versions[0].order) { return versions[0].order }

  merged(by_date(versions))
}

fn by_date(versions: [Version]) -> List<Version> {
  proved require can_be_ranked(versions) and not versions.is_empty()
  claim result.last() is some(last) and versions.has(last) and is_latest(last, versions)

  sorted = versions.sorted_by(date_of)
  spec last = sorted[sorted.size - 1]
  prove every other in versions { date_of(other) <= date_of(last) }
  sorted
}

// The last version, with what's needed of the others to count the bills that were sent under them.
fn merged(history: [Version]) -> Order {
  claim history.last() is some(last) and has_terms_of(result, last.order)

  var order = copy history[history.size - 1].order, lines = List<OrderLine>()
  for at, version in history {
    // Copies of one day count once.
    if history.get(at + 1) is some(next) and next.issued == version.issued { continue }

    // A first version that has such a copy isn't at 0, so it passes for a later one. README.md
    // gives that as a limit.
    origin: Origin = if at == 0 { :first_order } else { :later_version }
    lines = lineage.follow(lines, version.order.lines, date_of(version), origin)
  }

  order.left_out = lines.split_off(order.lines.size)
  order.lines = lines

  // Sent bills and a cancellation may know the client only as an earlier version did.
  order.client = Client {
    identifiers: Set.of(history.flat_map(version => version.order.client.identifiers)).keys(),
  }

  order
}

fn date_of(version: Version) -> Date {
  version.issued else panic("where any versions differ, they all have dates")
}

fn check_dates(versions: [Version]) {
  claim succeeds == can_be_ranked(versions)

  for second, one in versions {
    for first, other in versions[..second] {
      is_ranked = one.issued is some(ours) and other.issued is some(theirs) and ours != theirs
      if not is_ranked and one.order != other.order { fail Clash { first, second } }
    }
  }
}
