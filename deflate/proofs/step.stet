part of step

spec fn byte_of(step: u64, place: Int) -> u8 {
  require 0 <= place < step_size

  u8.wrap(step >> (8 * place))
}

spec fn count_of(step: u64) -> Int { Int(byte_of(step, 1)) }

spec fn short_size_of(step: u64) -> Int { Int(byte_of(step, 5)) }

spec fn distance_of(step: u64) -> Int { Int(step >> distance_shift) }

spec fn copy_size_of(step: u64) -> Int {
  if short_size_of(step) == 0 { 0 } else { short_size_of(step) + byte_of(step, 4) }
}

spec fn is_well_formed(step: u64) -> Bool {
  count_of(step) <= 3
    and (short_size_of(step) == 0 or short_size_of(step) == max_short_size or byte_of(step, 4) == 0)
}

// The step stands for the data from `at` to `end`.
spec fn spells(step: u64, data: [u8], at: Int, end: Int) -> Bool {
  count = count_of(step)
  is_well_formed(step)
    and 0 <= at
    and end == at + count + copy_size_of(step)
    and end <= data.size
    and (count < 1 or data[at] == byte_of(step, 2))
    and (count < 2 or data[at + 1] == byte_of(step, 3))
    and (count < 3 or data[at + 2] == byte_of(step, 4))
    and (short_size_of(step) == 0
      or is_copy(data, at + count, copy_size_of(step), distance_of(step)))
}

spec fn end_of(step: u64, at: Int) -> Int { at + count_of(step) + copy_size_of(step) }

spec fn follows(source: Source, bit: Int, step: u64, data: [u8], at: Int) -> Bool {
  spells(step, data, at, end_of(step, at))
    and source.goes_on(bit + width_of(step), data, end_of(step, at))
}

// It's a stop, or it stands for what a sound block has at this bit, whatever that block spells.
pub spec fn is_step(source: Source, bit: Int, step: u64) -> Bool {
  opaque

  claim step != stop or result

  step == stop or is_faithful(source, bit, step)
}

spec fn is_faithful(source: Source, bit: Int, step: u64) -> Bool {
  every data: List<u8> {
    every at in 0..data.size + 1 {
      if source.goes_on(bit, data, at) { follows(source, bit, step, data, at) }
    }
  }
}

// The output has gained what the step stands for, from `at` to `end`.
pub spec fn is_carried_out(step: u64, output: [u8], at: Int, end: Int) -> Bool {
  opaque

  step != stop and if is_well_formed(step) { spells(step, output, at, end) }
}

pub proof fn step_leads(source: Source, from: Spot, step: u64, to: Spot) {
  require is_step(source, from.bit, step), to.bit == from.bit + width_of(step)
  require start_alike(from.output, to.output, from.at),
    is_carried_out(step, to.output, from.at, to.at)
  claim source.leads(from, to)

  prove every data: List<u8> {
    if source.is_on_track(from, data) { source.is_on_track(to, data) }
  } by {
    steps_alike(step, to.output, data, from.at, to.at)
  }
}

proof fn steps_alike(step: u64, a: [u8], b: [u8], at: Int, end: Int) {
  require start_alike(a, b, at), spells(step, a, at, end), spells(step, b, at, end)
  claim start_alike(a, b, end)

  if short_size_of(step) != 0 {
    track.copies_alike(a, b, at + count_of(step), copy_size_of(step), distance_of(step))
  }
}

// Steps that were taken one after another, from one bit of a page to another.
pub spec data Trail { source: Source, start: Int, end: Int }

// The bit where the step that's stored at `next` starts.
pub spec fn bit_of(steps: [u8], start: Int, next: Int) -> Int {
  claim start <= result <= start + 32 * max(next, 0)

  if not (step_size <= next <= steps.size) { return start }
  bit_of(steps, start, next - step_size) + steps[next - step_size]
}

pub spec fn Trail.has(self, steps: [u8]) -> Bool {
  opaque

  claim if result {
    steps.size % step_size == 0 and @end == bit_of(steps, @start, steps.size)
  }

  claim if steps.size == 0 and @start == @end { result }

  steps.size <= 1 << 48
    and steps.size % step_size == 0
    and @end == bit_of(steps, @start, steps.size)
    and every number in 0..steps.size / step_size {
      is_step(
        @source,
        bit_of(steps, @start, number * step_size),
        steps.load_le64(number * step_size),
      )
    }
}

pub proof fn trail_grows(trail: Trail, few: [u8], more: [u8], step: u64) {
  require trail.has(few),
    few.is_prefix_of(more),
    more.size == few.size + step_size,
    more.size <= 1 << 48
  require more.load_le64(few.size) == step, is_step(trail.source, trail.end, step)
  claim Trail { ..trail, end: trail.end + width_of(step) }.has(more)
}

// Within a copy, a byte is the same as the one any number of distances back.
proof fn copy_repeats(output: [u8], start: Int, end: Int, distance: Int, at: Int, gap: Int) {
  require is_copy(output, start, end - start, distance), at < end, gap >= 0, gap % distance == 0
  require at - gap >= start - distance
  decreases gap
  claim output[at] == output[at - gap]

  if gap > 0 {
    copy_repeats(output, start, end, distance, at - distance, gap - distance)
  }
}

// So a copy can go on from any whole number of distances back.
proof fn copy_goes_on(
  before: [u8],
  after: [u8],
  start: Int,
  distance: Int,
  from: Int,
  to: Int,
  size: Int,
) {
  require is_copy(before, start, to - start, distance), start <= to, start - distance <= from
  require (to - from) % distance == 0, 1 <= size <= to - from, to + size <= after.size
  require start_alike(before, after, to),
    every i in to..to + size { after[i] == before[i - (to - from)] }
  claim is_copy(after, start, to + size - start, distance)

  gap = to - from
  prove every i in to..to + size { after[i] == after[i - distance] } by {
    if i - distance < to {
      copy_repeats(before, start, to, distance, i - distance, gap - distance)
    }
  }
}
