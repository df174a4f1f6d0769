// The units that water is shown in, and how one amount is rounded for them. An amount is the true
// flow and a figure is what's shown for it. Both are counted in l/s.
import json { Json }

// A figure is a whole number of steps.
pub table Unit | label: Str | step: Int {
  liters       | "l/s"      | 1
  cubic_meters | "m³/s"     | 10
}

pub Unit is Json

// In l/s a figure is exact. In m³/s it has two decimals, and is less than 0.01 from the amount.
pub spec fn Unit.is_figure_of(self, figure: Int, amount: Int) -> Bool {
  match self {
    :liters => figure == amount
    :cubic_meters => figure % 10 == 0 and amount - 10 < figure < amount + 10
  }
}

pub fn Unit.down(self, amount: Int) -> Int {
  claim @is_figure_of(result, amount) and result <= amount

  amount - amount.floor_mod(@step)
}

pub fn Unit.up(self, amount: Int) -> Int {
  claim @is_figure_of(result, amount) and result >= amount

  -@down(-amount)
}

pub fn Unit.nearest(self, amount: Int) -> Int {
  claim @is_figure_of(result, amount) and (result - amount).abs() <= 5

  size = @down(amount.abs() + @step / 2)
  if amount < 0 { -size } else { size }
}

// The nearest figure, except that a trickle doesn't look like nothing.
pub fn Unit.round(self, amount: Int) -> Int {
  claim @is_figure_of(result, amount) and (result == 0) == (amount == 0)
  claim amount.abs() < 5 or (result - amount).abs() <= 5

  if amount.abs() >= @step { return @nearest(amount) }
  if amount < 0 { @down(amount) } else { @up(amount) }
}

// How much of a demand, a minimum or a capacity is filled, and how much is left.
pub data Fill { part: Int, whole: Int, rest: Int }

pub spec fn Unit.is_fill_of(self, shown: Fill, part: Int, whole: Int) -> Bool {
  @is_figure_of(shown.part, part)
    and @is_figure_of(shown.whole, whole)
    and @is_figure_of(shown.rest, whole - part)
    // Nothing looks overfilled, what's filled looks it, and what isn't has something left.
    and shown.part <= shown.whole
    and (if part == whole { shown.part == shown.whole })
    and (shown.rest == 0) == (part == whole)
    // They add up, unless less than 0.01 is left and no larger figure would do for the whole.
    and (shown.part + shown.rest == shown.whole or (whole - part < 10 and shown.part >= whole))
}

// Rounds a whole to suit the figure that its part already has.
pub fn Unit.fill(self, part: Int, figure: Int, whole: Int) -> Fill {
  require part <= whole
  claim result.part == figure
  claim if @is_figure_of(figure, part) { @is_fill_of(result, part, whole) }

  rest = whole - part
  least_rest = min(@round(rest), max(@down(rest), @step))
  suited = @round(whole).clamp(figure + least_rest, figure + @up(rest))
  shown_whole = min(suited, @up(whole))
  Fill { part: figure, whole: shown_whole, rest: max(shown_whole - figure, least_rest) }
}

// Rounds two parts to suit the figure that their total already has.
pub fn Unit.split(self, first: Int, second: Int, total: Int) -> (Int, Int) {
  require first >= 0, second >= 0
  claim result.0 + result.1 == total
  claim if @is_figure_of(total, first + second) {
    @is_figure_of(result.0, first)
      and @is_figure_of(result.1, second)
      and if first <= second { result.0 <= result.1 } else { result.0 >= result.1 }
  }

  // The smaller part goes first, since it's the one that could look like nothing.
  (smaller, larger) = (min(first, second), max(first, second))
  wanted = min(@round(smaller), @down(total / 2))
  shown = wanted.clamp(total - @up(larger), total - @down(larger))
  if first <= second { (shown, total - shown) } else { (total - shown, shown) }
}
