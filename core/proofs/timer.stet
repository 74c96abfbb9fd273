// Why a timer that covers all that's past only gives timings that follow it.

part of timer

// What timing one instruction does, from this timer to the one `after` it.
spec fn Timer.books(self, event: Event, after: Timer) -> Bool {
  @waits(event, after.length) and @records(event, after) and @takes_banks(event, after)
}

spec fn Timer.waits(self, event: Event, new_length: Int) -> Bool {
  (board, needs) = (@scoreboard, event.needs)
  event.start >= board.next_start
    and event.end - event.start >= max(event.length - 1, 0)
    and event.is_in_order()
    and event.latency == @design().latency(needs.unit)
    and if needs.unit is :scalar {
      event.end == event.start
    } else {
      event.start >= board.unit_free[Int(needs.unit)]
    }
    and (new_length == @length or event.start >= board.vectors_done)
    and (not needs.is_vector or event.length == @length == new_length)
    and (every slot in needs.registers { is_behind(event, board.ready[slot]) })
    and @waits_for_lead(event)
    and every occupant in board.occupants {
      not occupant.holds_up(needs) or is_behind(event, occupant.span)
    }
}

spec fn Timer.waits_for_lead(self, event: Event) -> Bool {
  lead = @scoreboard.lead_of(event.needs, @length) else return true
  is_behind_by(event, lead.span, lead.places)
}

spec fn is_behind_by(event: Event, leader: Span, places: Int) -> Bool {
  every element in 0..event.length - places {
    event.entry(element) >= cycle(leader.first, leader.last, element + places, event.length)
  }
}

spec fn is_behind(event: Event, leader: Span) -> Bool {
  event.start >= leader.first
    and event.end >= leader.last
    and (event.offsets is none or every element in 0..event.length {
      event.entry(element) >= cycle(leader.first, leader.last, element, event.length)
    })
}

spec fn Timer.records(self, event: Event, after: Timer) -> Bool {
  (was, board, needs) = (@scoreboard, after.scoreboard, event.needs)
  is_chained = needs.destination is :row(_) and @design().chaining
  first_ready = if is_chained { counted_start(event) + event.latency } else { event.finish() }
  board.design == was.design
    and board.next_start == event.start + 1
    and after.finish == max(@finish, event.finish())
    and board.vectors_done >= was.vectors_done
    and (not needs.is_vector or board.vectors_done >= event.finish())
    and (every unit, free in was.unit_free { board.unit_free[unit] >= free })
    and (needs.unit is :scalar or board.unit_free[Int(needs.unit)] > event.end)
    and (every unit, occupant in board.occupants {
      if needs.unit is not :scalar and unit == Int(needs.unit) {
        is_occupant(event, occupant)
      } else {
        occupant == was.occupants[unit]
      }
    })
    and every slot, span in board.ready {
      if needs.destination is not :nothing and slot == needs.registers[0] {
        span.first == first_ready and span.last == event.finish()
      } else {
        span == was.ready[slot]
      }
    }
}

spec fn Timer.takes_banks(self, event: Event, after: Timer) -> Bool {
  design = @design()
  (every bank in 0..design.banks { after.banks.free_from(bank) >= @banks.free_from(bank) })
    and (event.needs.unit is not :memory or every element in 0..event.length {
      bank = event.bank(element, design)
      not event.uses_bank(element)
        or (@banks.free_from(bank) <= event.entry(element)
          and after.banks.free_from(bank) >= event.entry(element) + design.bank_busy_cycles
          and every earlier in 0..element {
            event.leaves_bank_free(earlier, event, element, design)
          })
    })
}

proof fn reserving_takes_banks(
  before: Timer,
  after: Timer,
  event: Event,
  access: IndexedAccess,
  entries: Row,
  turns: Length,
) {
  require before.banks.has_reserved(after.banks, access, entries, turns)
  require event.indexed == access, event.length <= turns
  require every element in 0..turns { event.entry(element) == entries[element] }
  claim before.takes_banks(event, after)
}

proof fn booking_is_safe(before: Timer, event: Event, after: Timer) {
  require before.books(event, after)
  claim before.admits(event, after)

  prove every past: Event {
    if before.covers(past) { after.covers(past) and event.follows(past, before.design()) }
  } by {
    booking_follows(before, event, after, past)
  }
}

proof fn booking_follows(before: Timer, event: Event, after: Timer, past: Event) {
  require before.books(event, after), before.covers(past)
  claim event.follows(past, before.design())

  board = before.scoreboard
  prove event.waits_for_result(past, before.design()) by {
    keeps_behind(past, board.ready[past.needs.registers[0]], event, 0, past.latency)
  }

  prove event.waits_for_reader(past) by {
    keeps_behind(past, board.occupants[Int(past.needs.unit)].span, event, 0, 0)
  }

  prove event.waits_to_slide(past) by {
    Slide { source, places } = event.needs.slide
    keeps_behind(past, board.ready[source], event, places, past.latency)
  }

  prove event.waits_for_slide(past) by {
    keeps_behind(past, board.occupants[Int(Unit.logic)].span, event, -past.needs.slide.places, 0)
  }
}

// It's enough to be behind a span that's on record for the leader, at the same length. At another,
// the leader has to be over.
proof fn keeps_behind(leader: Event, recorded: Span, follower: Event, places: Int, gap: Int) {
  require counted_start(leader) <= leader.end, follower.start <= follower.end
  require leader.is_in_order(), follower.is_in_order()

  spec is_chained = recorded.first >= counted_start(leader) + gap
    and recorded.last >= leader.end + gap
    and is_behind(follower, recorded)
    and (places <= 0 or is_behind_by(follower, recorded, places))
    and follower.length == leader.length
  claim if is_chained or follower.start >= leader.end + gap {
    follower.is_after(leader, places, gap)
  } by {
    if is_chained {
      (first, length) = (counted_start(leader), leader.length)
      duration = recorded.last - recorded.first
      spread_stays_behind(leader.end - first, duration, recorded.first - first - gap, length)
      spread_stays_behind(
        duration,
        follower.end - follower.start,
        follower.start - recorded.first,
        length,
      )

      prove every element in 0..length {
        leader.entry(element) + gap <= cycle(recorded.first, recorded.last, element, length)
      }
    }
  }
}

proof fn one_more(
  first: Timer,
  before: Timer,
  after: Timer,
  steps: [Step],
  timings: [Timing],
  step: Step,
  timing: Timing,
) {
  require first.leads_to(before, steps, timings, 0), before.design() == first.design()
  require is_timing_of(timing, step), before.admits(step_event(step, timing), after)
  claim first.leads_to(after, steps + [step], timings + [timing], 0)
}

pub proof fn leads_by_one(before: Timer, after: Timer, step: Step, timing: Timing) {
  require is_timing_of(timing, step), before.admits(step_event(step, timing), after)
  claim before.leads_to(after, [step], [timing], 0)
}
