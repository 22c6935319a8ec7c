// A table of cushions, by level and by place in a repeating list of lean incomes.

must only panic explicitly

import ./forecasting { Count }
import ./storage { Amount, Store }

// Levels past the last row have cushions of 0.
pub type Cushions { pub readonly places: Count, pub readonly rows: List<List<Amount>> }
  claim every row in @rows { row.size == @places }

// Every cushion starts as 0.
pub fn Cushions.new(places: Count = 1) -> Cushions { Cushions { places, rows: [] } }

// Sets the cushions of the lowest level that has none yet.
pub fn Cushions.add_level(edit self, take row: List<Amount>) {
  proved require row.size == @places

  @rows.push(row)
}

// A place past the end of the list counts on from its start.
pub fn Cushions.look_up(self, level: Int, place: Int) -> Amount {
  require level >= 0, place >= 0

  claim result == @amount(level, place)

  if level < @rows.size { @rows[level][place % @places] } else { 0 }
}

// The largest cushion of the levels below `level`.
pub fn Cushions.look_up_below(self, level: Int, place: Int) -> Amount {
  require level >= 0, place >= 0

  claim result == @largest_below(level, place)

  var largest: Amount = 0
  for lower in 0..min(level, @rows.size) { largest = max(largest, @look_up(lower, place)) }

  largest
}

// Claims are written in these terms.

pub spec fn Cushions.amount(self, level: Int, place: Int) -> Amount {
  if 0 <= level < @rows.size and place >= 0 { @rows[level][place % @places] } else { 0 }
}

pub spec fn Cushions.largest_below(self, level: Int, place: Int) -> Amount {
  claim every lower in 0..level { result >= @amount(lower, place) }
  claim result == 0 or any lower in 0..level { result == @amount(lower, place) }

  if level <= 0 {
    0
  } else {
    max(@largest_below(level - 1, place), @amount(level - 1, place))
  }
}

pub spec fn Cushions.fit_in(self, store: Store) -> Bool {
  every row in @rows {
    every amount in row { amount <= store.capacity }
  }
}
