// Finds a cheap path over a grid of tolls, each of which is the cost of a mile in one cell.
import shading { Vec2 }
import ../rules/chart { Cell, cell_count, cell_in, cell_miles, columns }
import ./geography { cell_at, middle_of }

type Offset = Int where -2 <= it <= 2
data Move { across: Offset, down: Offset, miles: F32 }

// A knight's moves are allowed as well as a king's, so that paths don't favor the grid's
// directions.
const moves = all_moves()

fn all_moves() -> List<Move> {
  var found = List<Move>()
  for across in -2..=2 {
    for down in -2..=2 {
      squared = across * across + down * down
      if squared is 1 | 2 | 5 {
        found.push(Move { across, down, miles: F32(squared).sqrt() * F32(cell_miles) })
      }
    }
  }

  found
}

// A path as a few straight lines. No toll may be less than `least_toll`.
pub fn cheapest_path(from: Vec2, to: Vec2, tolls: [F32], least_toll: F32) -> List<Vec2> {
  cells = search(cell_at(from), cell_at(to), tolls, least_toll)
  straightened([from] + cells.map(middle_of) + [to], tolls)
}

data Lead { cell: Cell, promise: F32 }

// This is A*. It works back from the end, so that following `next` gives the cells in order. They
// leave out the two ends.
fn search(start: Cell, end: Cell, tolls: [F32], least_toll: F32) -> List<Cell> {
  var cost = List.filled(cell_count, F32(1e30)), next = List.filled(cell_count, end)
  var is_settled = List.filled(cell_count, false), leads = Heap<Lead>()
  goal = middle_of(start)
  cost[end] = 0
  leads.push(Lead { cell: end, promise: 0 }, is_better)
  while leads.pop(is_better) is some(lead) and lead.cell != start {
    if replace(edit is_settled[lead.cell], true) { continue }
    (column, row) = (lead.cell % columns, lead.cell / columns)
    (so_far, toll) = (cost[lead.cell], tolls[lead.cell])
    for move in moves {
      cell = cell_in(column + move.across, row + move.down) else continue
      if is_settled[cell] { continue }
      through = so_far + move.miles * (tolls[cell] + toll) / 2
      if through >= cost[cell] { continue }
      (cost[cell], next[cell]) = (through, lead.cell)
      promise = through + (middle_of(cell) - goal).length() * least_toll
      leads.push(Lead { cell, promise }, is_better)
    }
  }

  var cells = List<Cell>(), at = next[start]
  while at != end {
    cells.push(at)
    at = next[at]
  }

  cells
}

fn is_better(a: Lead, b: Lead) -> Bool { a.promise < b.promise }

// Drops each corner that a straight line can skip at no extra cost.
fn straightened(path: [Vec2], tolls: [F32]) -> List<Vec2> {
  var kept: List<Vec2> = [path[0]], anchor = path[0], cost: F32 = 0
  for i in 1..path.size {
    step = cost_between(path[i - 1], path[i], tolls)
    shortcut = cost_between(anchor, path[i], tolls)
    if shortcut <= cost + step + 1 {
      cost = shortcut
    } else {
      (anchor, cost) = (path[i - 1], step)
      kept.push(anchor)
    }
  }

  kept + [path[path.size - 1]]
}

fn cost_between(from: Vec2, to: Vec2, tolls: [F32]) -> F32 {
  miles = (to - from).length()
  samples = (miles / 16).ceil().to_int_clamped(1, 999)
  var sum: F32 = 0
  for i in 0..samples {
    sum += tolls[cell_at(from.mix(to, (F32(i) + 0.5) / F32(samples)))]
  }

  sum * miles / F32(samples)
}
