// Writes the lines that a buyer is sent. README.md explains them.
import ./feed { Notice }
import ./matching { Lot, Match }
import ./prices
import ./units

pub fn line(notice: Notice) -> Text {
  match notice {
    :found(need, found) => "MATCH {need} {name(found)} {details(found)}\n"
    :gone(need, found) => "GONE {need} {name(found)}\n"
    :outbid(need, found) => "OUTBID {need} {name(found)}\n"
    :ready(need) => "READY {need}\n"
  }
}

fn name(found: Match) -> Text {
  names = found.lots.map(lot => "{lot.offer.supplier}/{lot.offer.id}")
  if found.wiring is not none and names.size == 1 { "{names[0]}*2" } else { names.join("+") }
}

fn details(found: Match) -> Text {
  unit = found.lots[0].offer.kind.unit
  values = for_each_lot(found, lot => units.show(lot.offer.nominal, unit))
  sizes = for_each_lot(found, lot => lot.offer.size.inch)
  pieces = for_each_lot(found, lot => "{lot.pieces}")
  wiring = found.wiring?.name else "single"
  cost = if found.cost is some(total) { " cost={prices.show(total)}" } else { "" }
  "{wiring} worst={found.extremes.show(unit)} value={values} size={sizes} buy={pieces}{cost}"
}

fn for_each_lot(found: Match, show: fn(Lot) -> Text) -> Text { found.lots.map(show).join(",") }
