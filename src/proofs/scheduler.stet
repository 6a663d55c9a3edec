// Why the counts of waits are right, and a finished run can't be bettered.
part of scheduler

// No choice of order gets a step to run that a finished run left out.
pub proof fn finished_has_all(
  pipeline: Pipeline,
  waiting: [List<Size>],
  done: [Size],
  withheld: Size?,
  other: [Size],
) {
  require is_finished(pipeline, waiting, done, withheld), is_feasible(pipeline, waiting, other)
  require every step in other { step != withheld }
  claim every step in other { done.has(step) }

  if other.size > 0 {
    finished_has_all(pipeline, waiting, done, withheld, other[..other.size - 1])
  }
}

proof fn feasible_with_one_more(
  pipeline: Pipeline,
  waiting: [List<Size>],
  order: [Size],
  step: Size,
) {
  require is_feasible(pipeline, waiting, order), is_ready(pipeline, waiting, order, step)
  claim is_feasible(pipeline, waiting, order + [step])
}

spec fn mentions(lists: [List<Size>], step: Size) -> Int {
  claim result >= 0 and (result == 0) == every steps in lists { not steps.has(step) }

  lists.sum(steps => steps.count_of(step))
}

proof fn emptying(lists: [List<Size>], at: Size) {
  require at < lists.size
  claim every step: Size {
    mentions(lists.with_item_at(at, []), step) == mentions(lists, step) - lists[at].count_of(step)
  }
}

spec fn counts_waits(counts: [Int], for_step: [List<Size>], for_resource: [List<Size>]) -> Bool {
  every step: Size {
    if step < counts.size {
      counts[step] == mentions(for_step, step) + mentions(for_resource, step)
    }
  }
}

// Each of `steps` waits for one thing less, and has joined the heap if that was its last.
spec fn is_released(
  steps: [Size],
  old_counts: [Int],
  counts: [Int],
  old_ready: [Size],
  ready: [Size],
) -> Bool {
  counts.size == old_counts.size and every step: Size {
    (if step < counts.size { counts[step] == old_counts[step] - steps.count_of(step) })
      and ready.count_of(step)
        == old_ready.count_of(step)
          + if step < counts.size and counts[step] <= 0 < old_counts[step] { 1 } else { 0 }
  }
}
