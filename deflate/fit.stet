// Searches for the sector boundary at which a block fills its page.

must not panic

import ./block { Plan }
import ./draft { Draft }
import ./format
import ./hopeless { is_hopeless }

// Guesses are trusted for this many trials. After that, each trial has to move twice as far as the
// last one did, so the search takes a logarithmic number of them even where the guesses are poor.
const trusted_trials = 6

// A block that fits, and how many trials it took to settle on it.
pub data Fit { sectors: Size, plan: Plan, trials: Size }

// Finds a number of sectors, above `to_beat`, whose block fits in the page while a block with one
// more doesn't, or which is all of the input. Returns none if the first number above `to_beat` is
// found not to fit.
//
// A longer block is nearly always larger, but can be a few bits smaller, as when a trimmed copy
// grows into a size that has a shorter code. So only an exact price decides what fits.
pub fn fit(
  edit draft: Draft,
  input: [u8],
  sector_size: Size,
  page_size: Size,
  to_beat: Size,
) -> Fit? {
  require sector_size >= 1
  proved require to_beat * sector_size <= input.size and sector_size <= page_size <= 1 << 48
  claim is_full(draft, input, ((result?.sectors else to_beat) + 1) * sector_size, page_size)
  claim if result is some(found) {
    found.sectors > to_beat
      and found.sectors * sector_size <= input.size
      and found.plan.bits <= 8 * page_size
      and draft.follows(input)
      and draft.has_plan(input, found.sectors * sector_size, found.plan)
  }

  // The first guess would fall short of this size, so it would be the first trial, and the last.
  least_size = (to_beat + 1) * sector_size
  if least_size > input.size or is_hopeless(input[..least_size], 8 * page_size) { return none }

  draft.restart()
  var best: Fit? = none, trials = 0, stride = 1
  var fitting = to_beat, too_many = input.size / sector_size + 1
  var lengths = format.fixed_lengths, spare_bits = 8 * page_size
  while fitting + 1 < too_many {
    invariant to_beat <= fitting < too_many <= input.size / sector_size + 1
    invariant 1 <= stride <= 1 << 48 and (trials >= trusted_trials or stride == 1)
    invariant 0 <= trials <= input.size + 1 - (too_many - fitting)
    invariant too_many * sector_size > input.size
      or draft.overflows(input, too_many * sector_size, 8 * page_size)
    invariant if best is some(found) {
      found.sectors == fitting
        and fitting > to_beat
        and found.plan.bits <= 8 * page_size
        and draft.has_plan(input, fitting * sector_size, found.plan)
    } else {
      fitting == to_beat
    }

    decreases too_many - fitting

    guess = draft.guess_end(input, lengths, spare_bits) / sector_size
    if trials >= trusted_trials { stride = min(2 * stride, (too_many - fitting) / 2) }
    sectors = guess.clamp(fitting + stride, too_many - stride)

    plan = draft.plan(input, sectors * sector_size)
    trials += 1
    lengths = plan.lengths
    spare_bits = 8 * page_size - plan.bits
    if spare_bits >= 0 {
      fitting = sectors
      best = Fit { sectors, plan, trials }
    } else {
      too_many = sectors
    }
  }

  if edit best is some(found) { found.trials = trials }
  best
}

// The page can't take the input's first `size` bytes: there aren't that many, or no block at all
// could fit them, or their block was priced and is too large.
pub spec fn is_full(draft: Draft, input: [u8], size: Int, page_size: Size) -> Bool {
  require size >= 0

  size > input.size
    or hopeless.no_page_holds(input[..size], 8 * page_size)
    or draft.overflows(input, size, 8 * page_size)
}
