// Tells a leak from a warming pool or a passing burst, by the shape of what a place leaves behind.
import ./peaks { Rise }
import ./rhythm { Rhythm }

// These are in the order of the ranking.
pub type Verdict = leak | growing | warming | burst | settled | learning | healthy | bedrock

pub const period_count = 8

// Where the nth of the equal parts of `size` slices begins.
pub fn period_start(size: Int, nth: Int) -> Int { size * nth / period_count }

// The slices from `first` up to `end`. Its residue is the overdue memory that was born in them.
pub data Period { first: Int, end: Int, residue: Int }

// What suggests that a place is gaining memory.
pub data Signs {
  // The time that's old enough to judge, oldest first. It's empty while there's too little of that.
  periods: List<Period> = [],
  // Each of the last few slices of that time left a residue.
  has_fresh_residue: Bool = false,
  // It has left a residue at regular times, though not in every period, and seems to be doing so
  // still.
  rhythm: Rhythm? = none,
  // What it holds keeps rising, as a backlog or a growing array does without leaving a residue.
  rise: Rise? = none,
  // What it holds has risen all through the latest quarter of the time, to well above the usual.
  climb: Rise? = none,
} where periods.size == 0 or periods.size == period_count

pub data Evidence {
  // What the place holds now, and how much of that is bedrock.
  bytes: Int,
  bedrock: Int = 0,
  // It holds memory, and has allocated none since the bedrock was laid.
  is_dormant: Bool = false,
  // It holds memory, and has never released any.
  keeps_everything: Bool = false,
  signs: Signs = Signs {},
  // The signs say that it's gaining, and yet it gives back old memory as fast as it keeps new.
  is_gain_offset: Bool = false,
  // Lately it has held several times what it usually does.
  has_spiked: Bool = false,
}

pub fn Evidence.verdict(self) -> Verdict {
  claim (result is :leak)
    == (not @is_dormant
      and not @is_gain_offset
      and @signs.periods.size == period_count
      and @signs.periods.all(period => period.residue > 0)
      and not is_tapering(@signs.periods))
  claim (result is :bedrock) == @is_dormant
  claim if not @signs.is_leaving_residue() {
    result is not :leak | :warming and if result is :growing { @signs.has_risen() }
  }

  claim if @is_gain_offset { result is not :leak | :growing | :warming }
  claim if (@signs.rhythm is not none or @signs.climb is not none) and not @is_gain_offset {
    result is :leak | :growing | :warming | :bedrock
  }

  claim if not @is_dormant
      and not @is_gain_offset
      and @signs.periods.size == period_count
      and @signs.periods.all(period => period.residue > 0) {
    result is :leak | :warming
  }

  if @is_dormant { return :bedrock }
  if not @is_gain_offset {
    if @signs.residue_trend() is some(trend) { return trend }
    if @signs.rhythm is not none or @signs.has_risen() { return :growing }
  }

  if @has_spiked { return :burst }
  if @signs.periods.is_empty() and @bytes > 0 { return :learning }
  if @keeps_everything or @signs.residue() > (@bytes - @bedrock).floor_div(10) {
    :settled
  } else {
    :healthy
  }
}

pub fn Signs.is_leaving_residue(self) -> Bool {
  @residue_trend() is not none or @rhythm is not none
}

pub fn Signs.has_risen(self) -> Bool { @rise is not none or @climb is not none }

// Returns none unless the place is still leaving a residue.
fn Signs.residue_trend(self) -> Verdict? {
  if not @periods.last_items(2).any(period => period.residue > 0) { return none }
  if @periods.all(period => period.residue > 0) {
    return if is_tapering(@periods) { :warming } else { :leak }
  }

  // If the peaks rise in periods that left no residue, then it's not a pool that's doing it.
  if is_tapering(@periods) and @rise is none { return :warming }

  // A single burst can straddle two periods, but not three.
  began_lately = @has_fresh_residue or @periods.last_items(3).all(period => period.residue > 0)
  if began_lately or @periods_with_residue() > period_count / 2 { :growing } else { none }
}

pub fn Signs.residue(self) -> Int { @periods.sum(period => period.residue) }

pub fn Signs.periods_with_residue(self) -> Int { @periods.count(period => period.residue > 0) }

// Whether each quarter of the time left less than the one before, and by a clear margin. A steady
// leak on top of a pool levels off, and so fails the last test once the pool is full.
fn is_tapering(periods: [Period]) -> Bool {
  [first, second, third, fourth] =
    periods.chunks(2).map(pair => residue_per_slice(pair)) else return false
  first > second > third > fourth and fourth <= 0.75 * second
}

// Periods can differ in length by a slice, so they're compared by this and not by their residue.
pub fn residue_per_slice(periods: [Period]) -> F64 {
  F64(periods.sum(period => period.residue)) / F64(periods.sum(period => period.end - period.first))
}
