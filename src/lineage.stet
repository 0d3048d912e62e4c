// Follows an order's lines from one version to the next, so that what's been billed stays on them.
import time { Date }
import ./documents { Line, LinePosition, Listing, Order, OrderLine, Origin }

// What a line may share with the one that it continues, from the strongest sign to the weakest.
type Likeness = number_item_and_price | item_and_price | number_and_item | item | number

fn are_alike(ours: OrderLine, theirs: OrderLine, likeness: Likeness) -> Bool {
  match likeness {
    :number_item_and_price => ours.id == theirs.id and share_item_and_price(ours, theirs)
    :item_and_price => share_item_and_price(ours, theirs)
    :number_and_item => ours.id == theirs.id and ours.item.is_same(theirs.item)
    :item => ours.item.is_same(theirs.item)
    :number => ours.id == theirs.id
  }
}

fn share_item_and_price(ours: OrderLine, theirs: OrderLine) -> Bool {
  ours.item.is_same(theirs.item)
    and ours.price is some(our)
    and theirs.price is some(their)
    and our.is_same(their)
}

// Returns the position in `earlier` that each of `stated` continues, and the positions left over.
fn pair(earlier: [OrderLine], stated: [OrderLine]) -> (List<Int?>, List<Int>) {
  var forerunners = List<Int?>.filled(stated.size, none)
  var rest = List.filled_by(earlier.size, at => at)
  for likeness in Likeness.all {
    for at, line in stated {
      if forerunners[at] is not none { continue }
      found = rest.find_where(other => are_alike(line, earlier[other], likeness)) else continue
      forerunners[at] = rest.remove(found)
    }
  }

  (forerunners, rest)
}

// The first of `lines` are those that are stated, with nothing added but their past.
pub spec fn starts_with(lines: [OrderLine], stated: [OrderLine]) -> Bool {
  lines.size >= stated.size and every at, line in stated {
    OrderLine { origin, has_late_unit, listings, .. } = lines[at]
    lines[at] == OrderLine { ..line, origin, has_late_unit, listings }
  }
}

// Returns a version's lines with their past, and then the earlier lines that it leaves out.
pub fn follow(
  earlier: [OrderLine],
  stated: [OrderLine],
  issued: Date,
  origin: Origin,
) -> List<OrderLine> {
  claim starts_with(result, stated)

  (forerunners, left_out) = pair(earlier, stated)
  var lines = List<OrderLine>()
  for at, line in stated {
    listing = Listing { issued, id: line.id, item: line.item, unit: line.unit }
    lines.push(match forerunners[at] {
      some(before) => continued(earlier[before], line, listing)
      none => OrderLine { ..line, origin, listings: [listing] }
    })
  }

  lines + left_out.map(at => earlier[at])
}

fn continued(before: OrderLine, line: OrderLine, listing: Listing) -> OrderLine {
  OrderLine {
    ..line,
    origin: before.origin,
    has_late_unit: before.has_late_unit or before.unit is none and line.unit is not none,
    listings: before.listings + [listing],
  }
}

// A bill's line fits the order line at `at`, as the version of `issued` had it.
data Fit { at: LinePosition, issued: Date, has_item: Bool }

fn fits_for(order: Order, line: Line) -> List<Fit> {
  var fits = List<Fit>()
  for at, ordered in order.lines { add_fits(edit fits, :current(at), ordered, line) }
  for at, ordered in order.left_out { add_fits(edit fits, :left_out(at), ordered, line) }
  fits
}

fn add_fits(edit fits: List<Fit>, at: LinePosition, ordered: OrderLine, line: Line) {
  for Listing { issued, id, item, .. } in ordered.listings {
    is_fit = if line.order_line is some(named) { id == named } else { item.is_same(line.item) }
    if is_fit {
      fits.push(Fit { at, issued, has_item: item.is_same(line.item) })
    }
  }
}

// The position of the order line that a line of an invoice of `billed` counts against once it's
// sent. The item is trusted ahead of the date, since a version may be filed well after it's issued.
pub fn find_across_versions(order: Order, line: Line, billed: Date) -> LinePosition? {
  var fits = fits_for(order, line), per_version = Map<Date, Int>()
  if fits.any(fit => fit.has_item) { fits.retain(fit => fit.has_item) }
  for fit in fits { per_version.increment(fit.issued) }
  fits.retain(fit => per_version[fit.issued] == 1)

  fits.filter(fit => fit.issued <= billed).max_by(fit => fit.issued)?.at
    else fits.min_by(fit => fit.issued)?.at
}

// What the latest version does to the order line at `at` that may let `sent` be billed again.
pub fn how_lost(order: Order, at: LinePosition, sent: Line) -> Str? {
  :current(index) = at else return "leaves it out"
  ordered = order.lines[index]
  latest = try ordered.unit

  // A version without a unit took the bill's, and a bill without one may be in any version's.
  had_other_unit =
    ordered.listings.any(listing => (listing.unit else sent.unit) is some(unit) and unit != latest)
  if had_other_unit and sent.unit != latest { "changes its unit" } else { none }
}
