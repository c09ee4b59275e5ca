// An item's mean distance to its nearest other group, in each of a series of cuts.
//
// One group is usually the nearest through many cuts in a row, so only the changes are kept. A mean
// for every item in every cut could take more memory than building the tree did.

import ./silhouette { Amount }

// The cuts from `start` up to, but not including, `end`.
pub data Span { start: Size, end: Size }

pub fn Span.is_empty(self) -> Bool { @start >= @end }

// Each step lasts until the next one starts.
pub type Staircase { steps: List<Step> }

data Step { start: Size, mean: Amount }

// It only covers the cuts from `start` on, and is infinite in each until it's lowered.
pub fn Staircase.new(start: Size) -> Staircase {
  Staircase { steps: [Step { start, mean: Amount.infinity() }] }
}

pub fn Staircase.mean_in(self, cut: Size) -> Amount { @steps[@step_of(cut)].mean }

// Makes this the mean in any of these cuts where it's less than the present one.
pub fn Staircase.lower(edit self, cuts: Span, mean: Amount) {
  start = max(cuts.start, @steps[0].start)
  if start >= cuts.end { return }
  overlapping = @steps[@step_of(start)..@step_of(cuts.end - 1) + 1]
  if not overlapping.any(step => mean.is_below(step.mean)) { return }

  first = @split_at(start)
  after = @split_at(cuts.end)
  for edit step in @steps[first..after] {
    if mean.is_below(step.mean) { step.mean = mean }
  }

  @steps.dedup_by(step => step.mean)
}

fn Staircase.step_of(self, cut: Size) -> Size {
  @steps.partition_point(step => step.start <= cut) - 1
}

// Makes a step start at this cut, and returns its position.
fn Staircase.split_at(edit self, cut: Size) -> Size {
  at = @step_of(cut)
  if @steps[at].start == cut { return at }
  @steps.insert(at + 1, Step { start: cut, mean: @steps[at].mean })
  at + 1
}
