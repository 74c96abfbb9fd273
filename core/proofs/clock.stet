// Why timings stay safe from one stretch to the next.

part of clock

// A stretch's timings, moved to the run's own cycles, can be added to those of the run so far.
proof fn goes_on(
  before: Timer,
  after: Timer,
  earlier_steps: [Step],
  earlier: [Timing],
  steps: [Step],
  timings: [Timing],
  all: [Timing],
  origin: Int,
  cycles: Int,
) {
  spec (design, all_steps, size) = (before.design(), earlier_steps + steps, earlier.size)

  require is_safe(earlier_steps, earlier, design), before.covers_all(earlier_steps, earlier, origin)
  require before.leads_to(after, steps, timings, cycles), is_added(earlier, timings, origin, all)

  claim is_safe(all_steps, all, design)
  claim after.covers_all(all_steps, all, origin + cycles)

  prove every n in size..all.size { step_event(all_steps[n], all[n]).is_sound(design) } by {
    schedule.sound_at_any_time(step_event(steps[n - size], timings[n - size]), design, origin)
  }

  prove every n in size..all.size {
    every m in 0..n {
      step_event(all_steps[n], all[n]).follows(step_event(all_steps[m], all[m]), design)
    }
  } by {
    event = step_event(steps[n - size], timings[n - size])
    past = if m < size {
      step_event(earlier_steps[m], earlier[m]).later(-origin)
    } else {
      step_event(steps[m - size], timings[m - size])
    }

    schedule.follows_at_any_time(event, past, design, origin)
  }
}
