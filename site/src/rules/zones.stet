// The slow zones that the person has painted, for all year and for each fortnight.
import ./chart { Cell, Limit, cell_count, stricter }
import ./clock { Time }
import ./fortnight { Fortnight }

// When a zone is in force. The calendar has a tab for each period.
pub type Period = all_year | during(Fortnight)

pub fn Period.fortnight(self) -> Fortnight? {
  if self is :during(fortnight) { fortnight } else { none }
}

// The limits that have been painted in one period.
pub type Layer = List<Limit> where it.size == cell_count

// The layers are frozen, so that the changes that Undo keeps can share them.
pub type Zones { all_year: Frozen<Layer>, fortnights: List<Frozen<Layer>> }
  where fortnights.size == 12

pub fn Zones.new() -> Zones {
  claim every period: Period { not result.has_any(period) }

  blank = Frozen.of(Layer(List.filled(cell_count, Limit.open)))
  Zones { all_year: blank, fortnights: List.filled(12, blank) }
}

pub fn Zones.layer(self, period: Period) -> Frozen<Layer> {
  if period is :during(fortnight) { @fortnights[Int(fortnight)] } else { @all_year }
}

pub fn Zones.limit(self, period: Period, cell: Cell) -> Limit { @layer(period).value[cell] }

pub fn Zones.has_any(self, period: Period) -> Bool {
  claim result == any cell: Cell { @limit(period, cell) != :open }

  @layer(period).value.any(limit => limit != :open)
}

// Paints over whatever the same period had in those cells, and touches nothing else.
pub fn Zones.paint(edit self, period: Period, is_covered: [Bool], limit: Limit) {
  require is_covered.size == cell_count
  claim every other: Period {
    every cell: Cell {
      is_painted = other == period and is_covered[cell]
      @limit(other, cell) == if is_painted { limit } else { (old self).limit(other, cell) }
    }
  }

  layer = Frozen.of(Layer(List.filled_by(cell_count, cell => {
    if is_covered[cell] { limit } else { @limit(period, cell) }
  })))

  match period {
    :all_year => @all_year = layer
    :during(fortnight) => @fortnights[Int(fortnight)] = layer
  }
}

// In each cell, the lower of the all-year limit and the fortnight's.
pub fn Zones.in_force(self, fortnight: Fortnight) -> Layer {
  claim every cell: Cell {
    result[cell].knots == min(@limit(:all_year, cell).knots, @limit(:during(fortnight), cell).knots)
  }

  (all_year, own) = (@layer(:all_year), @layer(:during(fortnight)))
  List.filled_by(cell_count, cell => stricter(all_year.value[cell], own.value[cell]))
}

// This is never called. Nothing that's painted or erased in a fortnight changes a limit outside
// its dates, or lets a ship go faster than an all-year zone does.
pub fn a_fortnight_keeps_to_its_dates(
  zones: Zones,
  fortnight: Fortnight,
  is_covered: [Bool],
  limit: Limit,
  now: Time,
  cell: Cell,
) -> ProofOnly<Bool> {
  require is_covered.size == cell_count
  claim result

  var painted = copy zones
  painted.paint(:during(fortnight), is_covered, limit)
  before = zones.in_force(Fortnight.at(now))[cell]
  after = painted.in_force(Fortnight.at(now))[cell]
  spec is_kept = fortnight.includes(now) or after == before
  proof_only(is_kept and after.knots <= zones.limit(:all_year, cell).knots)
}
