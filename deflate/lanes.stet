// Reads a block at several places at once, since each lookup has to wait for the one before it.
//
// A lane starts at an arbitrary bit, so its first steps are nonsense, but it soon falls into step
// with the real ones. Its steps are only used from a bit that the real ones are known to reach.

must not panic

import ./step { Codes, Tables, Trail, bit_of, read_margin, step_size, width_byte }
import ./track { Source, Spot }

const lane_count = 5

// A round gives each lane about this many bits, which seldom take more steps than it has room for.
const max_span = 6600
const max_steps = 400

type StepCount = Int where 0 <= it <= max_steps

const lane_size = max_steps * step_size

// How far reading has got, in the page and in the output.
pub data Place { bit: Size, at: Size }

pub spec fn Place.in_output(self, output: [u8]) -> Spot { Spot { bit: @bit, at: @at, output } }

// Smaller pages don't repay the time that it takes to set up the lanes, or any tables.
const min_size_for_lanes = 700
const min_size_for_tables = 48

type LaneTables = Tables<1024, 256>

// The steps that a lane took, from one bit to another.
data Lane { steps: [u8], start: Size, end: Size }

spec fn Lane.trail(self, source: Source) -> Trail { Trail { source, start: @start, end: @end } }

// Reads from this bit for as long as nothing needs care, which is nearly all of a sound block.
pub fn read_ahead(codes: Codes, page: [u8], start: Size, edit output: [u8]) -> Place {
  proved require codes.are_sound()
  claim result.at <= output.size
  claim Source { codes, page }.leads(
    Spot { bit: start, at: 0, output: old output },
    result.in_output(output),
  )

  var place = Place { bit: start, at: 0 }
  if page.size >= min_size_for_lanes {
    read_in_lanes(codes, page, edit output, edit place)
  } else if page.size >= min_size_for_tables {
    var tables = Tables<256, 64> {}
    tables.build(codes)
    read_singly(tables, codes, page, edit output, edit place)
  }

  place
}

// Takes one step at a time, up to the end of the page or a step that needs care.
simd fn read_singly<n, m>(
  tables: Tables<n, m>,
  codes: Codes,
  page: [u8],
  edit output: [u8],
  edit place: Place,
) {
  spec source = Source { codes, page }
  spec from = (old place).in_output(old output)
  proved require tables.are_for(codes) and place.at <= output.size
  claim place.at <= output.size and source.leads(from, place.in_output(output))

  while (place.bit >> 3) + read_margin <= page.size {
    decreases max(output.size - place.at, 0)

    var after: Int = place.bit
    single = tables.read_step(codes, page, edit after)
    if not place.take_step(single, after, edit output, proof_only(source)) { break }
  }
}

// Carries out a step that ends at the bit `after`. Returns false, and stays, if it needs care.
inline fn Place.take_step(
  edit self,
  single: u64,
  after: Size,
  edit output: [u8],
  source: ProofOnly<Source>,
) -> Bool {
  spec from = (old self).in_output(old output)
  proved require step.is_step(source, @bit, single) and after == @bit + step.width_of(single)
  proved require @at <= output.size
  claim @at <= output.size and source.leads(from, @in_output(output))
  claim not result or @at > old @at

  at = step.carry_out_one(single, edit output, @at) else return false

  self = Place { bit: after, at }
  proof step.step_leads(source, from, single, @in_output(output))
  true
}

// Each round shares some of the page among the lanes, and then carries out their steps in order.
fn read_in_lanes(codes: Codes, page: [u8], edit output: [u8], edit place: Place) {
  require place.at <= output.size
  spec source = Source { codes, page }
  spec from = (old place).in_output(old output)
  proved require codes.are_sound()
  claim place.at <= output.size and source.leads(from, place.in_output(output))

  var tables = LaneTables {}, steps = [u8(0); lane_count * lane_size]
  tables.build(codes)
  end = 8 * (page.size - read_margin)
  for rounds_left in reverse 1..=(end - place.bit).ceil_div(lane_count * max_span) {
    first = place.bit
    if first >= end { break }
    span = (end - first) / (rounds_left * lane_count)
    prefetch(page, (first + lane_count * span) / 8)
    (count, ends) = read_lanes(tables, codes, page, first, span, edit steps)
    for number, lane_end in ends {
      own = steps[number * lane_size..][..count * step_size]
      lane = Lane { steps: own, start: first + number * span, end: lane_end }
      if not lane.follow(tables, codes, page, edit output, edit place) { return }
    }
  }

  read_singly(tables, codes, page, edit output, edit place)
}

// Asks for a round's bytes ahead of time, since the processor can't guess where the lanes start.
pub inline fn prefetch(page: [u8], start: Size) {
  for at in start..min(start + lane_count * max_span / 8 + 128, page.size) by 64 {
    page.prefetch(at)
  }
}

// This lane's first few steps are the ones from one bit to another.
spec fn has_lane(
  source: Source,
  steps: [u8],
  number: Int,
  count: Int,
  start: Int,
  end: Int,
) -> Bool {
  steps.size == lane_count * lane_size
    and 0 <= number < lane_count
    and 0 <= count <= max_steps
    and Trail { source, start, end }.has(
      steps[number * lane_size..number * lane_size + count * step_size]
    )
}

spec fn has_lanes(
  source: Source,
  steps: [u8],
  count: Int,
  first: Int,
  span: Int,
  ends: [Int],
) -> Bool {
  ends.size == lane_count
    and has_lane(source, steps, 0, count, first, ends[0])
    and has_lane(source, steps, 1, count, first + span, ends[1])
    and has_lane(source, steps, 2, count, first + 2 * span, ends[2])
    and has_lane(source, steps, 3, count, first + 3 * span, ends[3])
    and has_lane(source, steps, 4, count, first + 4 * span, ends[4])
}

proof fn lane_grows(
  source: Source,
  before: [u8],
  after: [u8],
  number: Int,
  count: Int,
  start: Int,
  end: Int,
) {
  spec first = number * lane_size
  spec next = first + count * step_size

  require has_lane(source, before, number, count, start, end),
    count < max_steps,
    after.size == before.size
  require every i in first..next { after[i] == before[i] }
  require step.is_step(source, end, after.load_le64(next))

  claim has_lane(
    source,
    after,
    number,
    count + 1,
    start,
    end + step.width_of(after.load_le64(next)),
  )

  step.trail_grows(
    Trail { source, start, end },
    before[first..next],
    after[first..next + step_size],
    after.load_le64(next),
  )
}

// Takes the same number of steps in each lane, and returns it, with the bits that they reached.
simd fn read_lanes(
  tables: LaneTables,
  codes: Codes,
  page: [u8],
  first: Size,
  span: Size,
  edit steps: [u8; lane_count * lane_size],
) -> (StepCount, [Size; lane_count]) {
  require first + lane_count * span <= 8 * page.size
  spec source = Source { codes, page }
  proved require tables.are_for(codes)
  claim has_lanes(source, steps, result.0, first, span, result.1)

  // The lanes have a variable each, so that they stay in registers. They stop when they've covered
  // their spans on average, and `follow` fills any gap that one leaves.
  var a: Int = first, b = a + span, c = b + span, d = c + span, e = d + span, count = 0
  goal = a + b + c + d + e + lane_count * span
  end = 8 * (page.size - read_margin)
  while count < max_steps
      and a + b + c + d + e < goal
      and a < end
      and b < end
      and c < end
      and d < end
      and e < end {
    invariant has_lanes(source, steps, count, first, span, [a, b, c, d, e])

    spec before = steps
    spec ends = [a, b, c, d, e]
    at = count * step_size
    steps.store_le64(at, tables.read_step(codes, page, edit a))
    steps.store_le64(at + lane_size, tables.read_step(codes, page, edit b))
    steps.store_le64(at + 2 * lane_size, tables.read_step(codes, page, edit c))
    steps.store_le64(at + 3 * lane_size, tables.read_step(codes, page, edit d))
    steps.store_le64(at + 4 * lane_size, tables.read_step(codes, page, edit e))
    proof {
      lane_grows(source, before, steps, 0, count, first, ends[0])
      lane_grows(source, before, steps, 1, count, first + span, ends[1])
      lane_grows(source, before, steps, 2, count, first + 2 * span, ends[2])
      lane_grows(source, before, steps, 3, count, first + 3 * span, ends[3])
      lane_grows(source, before, steps, 4, count, first + 4 * span, ends[4])
    }

    count += 1
  }

  (count, [a, b, c, d, e])
}

// Takes single steps until it's at the start of one of the lane's, and then takes the rest of
// those. Returns false if it comes to a step that needs care.
simd fn Lane.follow(
  self,
  tables: LaneTables,
  codes: Codes,
  page: [u8],
  edit output: [u8],
  edit place: Place,
) -> Bool {
  require @steps.size <= lane_size, @start <= 8 * page.size, place.at <= output.size
  spec source = Source { codes, page }
  spec from = (old place).in_output(old output)
  proved require tables.are_for(codes) and @trail(source).has(@steps)
  claim place.at <= output.size and source.leads(from, place.in_output(output))

  var next = 0, bit: Int = @start
  while bit != place.bit {
    invariant 0 <= next <= @steps.size
      and next % step_size == 0
      and bit == bit_of(@steps, @start, next)

    // The lane may be nonsense so far, but the place only moves by steps that start at its own bit.
    invariant place.at <= output.size and source.leads(from, place.in_output(output))
    decreases (output.size - place.at, @steps.size - next)

    if bit < place.bit {
      if next + step_size > @steps.size { return true }
      bit += Int(@steps[next + width_byte])
      next += step_size
    } else {
      if (place.bit >> 3) + read_margin > page.size { return false }

      // In a long run of literals, whole steps would keep passing the lane's.
      var after = bit
      single = tables.read_literals(page, place.bit, bit - place.bit, proof_only(codes)) else {
        after = place.bit
        tables.read_step(codes, page, edit after)
      }

      if not place.take_step(single, after, edit output, proof_only(source)) { return false }
    }
  }

  (done, at) = step.carry_out(@steps, next, edit output, place.at, proof_only(@trail(source)))
  if done == @steps.size {
    place = Place { bit: @end, at }
    return true
  }

  while next < done {
    invariant 0 <= next <= done and next % step_size == 0 and bit == bit_of(@steps, @start, next)

    bit += Int(@steps[next + width_byte])
    next += step_size
  }

  place = Place { bit, at }
  false
}
