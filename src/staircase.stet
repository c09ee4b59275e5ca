// An item's mean distance to its nearest other group, in each of a series of cuts.
//
// One group is usually the nearest through many cuts in a row, so only the changes are kept. A mean
// for every item in every cut could take more memory than building the tree did.

import ./silhouette { Amount }

// The cuts from `start` up to, but not including, `end`.
pub data Span { start: Size, end: Size }

pub fn Span.is_empty(self) -> Bool { @start >= @end }

// Each step lasts until the next one starts.
pub type Staircase { steps: List<Step> }

// `highest` is the largest mean of this step and those before it. Means tend to rise from cut to
// cut, so that lets `lower` skip most of a long staircase.
data Step { start: Size, mean: Amount, highest: Amount }

// It only covers the cuts from `start` on, and is infinite in each until it's lowered.
pub fn Staircase.new(start: Size) -> Staircase {
  Staircase { steps: [Step { start, mean: Amount.infinity(), highest: Amount.infinity() }] }
}

pub fn Staircase.mean_in(self, cut: Size) -> Amount { @steps[@step_of(cut)].mean }

// Makes this the mean in any of these cuts where it's less than the present one.
pub fn Staircase.lower(edit self, cuts: Span, mean: Amount) {
  higher = @steps.partition_point(step => not mean.is_below(step.highest))
  if higher == @steps.size { return }
  start = max(cuts.start, @steps[higher].start)
  if start >= cuts.end { return }

  first = @step_of(start)
  if not @steps[first..@step_of(cuts.end - 1) + 1].any(step => mean.is_below(step.mean)) { return }

  // Each step is put back in up to three parts: before these cuts, among them and after them.
  rest = @steps.split_off(first)
  for at, step in rest {
    end = rest.get(at + 1)?.start else Size.largest()
    lowered = if mean.is_below(step.mean) { mean } else { step.mean }
    @extend(Span { start: step.start, end: min(end, start) }, step.mean)
    @extend(Span { start: max(step.start, start), end: min(end, cuts.end) }, lowered)
    @extend(Span { start: max(step.start, cuts.end), end }, step.mean)
  }
}

fn Staircase.step_of(self, cut: Size) -> Size {
  @steps.partition_point(step => step.start <= cut) - 1
}

fn Staircase.extend(edit self, cuts: Span, mean: Amount) {
  if cuts.is_empty() { return }
  var highest = mean
  if @steps.last() is some(last) {
    if last.mean == mean { return }
    if mean.is_below(last.highest) { highest = last.highest }
  }

  @steps.push(Step { start: cuts.start, mean, highest })
}
