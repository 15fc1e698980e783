// Keeps the pins that are met ahead of those that are missed, so that a miss can't spread to them.
import ./design { Design }
import ./formations { Formation }
import ./leeway { Leeway, all_have_room, has_room }
import ./limits { Limits }
import ./motion { Motion, Speed }
import ./pins { Pin }
import ./plan {
  favors_higher_pins, find_misses, is_in_place, is_met, is_met_by, plan_motions, targets_for,
}
import ./priority { gives_up_none, lower_targets_spoil_nothing }
import ./search { meets }

part proofs/ranking

// Hoops favor the pins of higher rank. A missed pin that was ahead of a met one could take its
// hoops, as soon as a change gave it room.
pub type Ranked { pub readonly design: Design, pub readonly missed: List<Pin> }
  claim every pin: Pin {
    @missed.has(pin) == (@design.pins.all.has(pin) and not is_met(@design, pin))
  }
  claim every lower, pin in @design.pins.all {
    every higher in 0..lower {
      if is_met(@design, pin) { is_met(@design, @design.pins.all[higher]) }
    }
  }

// Only the order of the pins changes, and the same ones are met.
pub fn Ranked.new(design: Design) -> Ranked {
  claim never panics
  claim result.design == Design { ..design, pins: result.design.pins }
  claim is_permutation(result.design.pins.all, design.pins.all)
  claim every pin in design.pins.all { is_met(result.design, pin) == is_met(design, pin) }

  motions = plan_motions(design)
  missed = design.pins.all.filter(pin => not find_misses(design, motions, pin).is_empty())
  var ranked = design
  ranked.pins.put_last(missed)
  prove every pin in design.pins.all { missed.has(pin) != is_met(design, pin) }
  proof the_last_overtake_none(design.pins.all, missed, ranked.pins.all)
  proof the_same_pins_are_met(design, ranked)
  Ranked { design: ranked, missed }
}

// One motion would take the hoop to this pin, and to each of the others that's met.
spec fn meets_with_the_met(design: Design, hoop: Size, motion: Motion, pin: Pin) -> Bool {
  design.limits.allows(motion.speed)
    and is_in_place(design, hoop, motion, pin)
    and every other in design.pins.all {
      if other.id != pin.id and is_met(design, other) { is_in_place(design, hoop, motion, other) }
    }
}

pub spec fn fits_with_the_met(design: Design, pin: Pin) -> Bool {
  every hoop in 0..design.hoops {
    any motion: Motion { meets_with_the_met(design, hoop, motion, pin) }
  }
}

// The room for the pin that has this id, or will have. Only the other met pins take up any.
pub fn Ranked.leeway_for(self, id: Int) -> Leeway {
  claim every pin: Pin {
    if pin.id == id {
      all_have_room(result.design, pin) == fits_with_the_met(@design, pin)
    }
  }

  var met = @design.without_pin(id)
  met.pins.remove_all(@missed)
  proof only_the_met_take_up_room(@design, met, id)
  Leeway(met)
}

// The pins by rank, once this one is put last.
spec fn Ranked.order_if_last(self, pin: Pin) -> [Pin] {
  @design.pins.all.filter(it => it.id != pin.id) + [pin]
}

// The pins by rank, once this one is put behind the other met pins and ahead of the missed.
spec fn Ranked.order_if_met(self, pin: Pin) -> [Pin] {
  others = @design.pins.all.filter(it => it.id != pin.id)
  others.filter(it => not @missed.has(it)) + [pin] + others.filter(it => @missed.has(it))
}

// The design with this pin added or changed. It's none if the timeline refuses the pin.
pub fn Ranked.with_pin(self, pin: Pin) -> Design? {
  spec fits = fits_with_the_met(@design, pin)
  claim (result is not none) == @design.accepts(pin)
  claim if result is some(changed) { changed == Design { ..@design, pins: changed.pins } }
  claim if @design.pins.all.has(pin) { result == @design }
  claim if result is some(changed) and not @design.pins.all.has(pin) {
    changed.pins.all == if fits { @order_if_met(pin) } else { @order_if_last(pin) }
  }

  claim if result is some(changed) and not @design.pins.all.has(pin) {
    is_met(changed, pin) == fits
  }

  if @design.pins.all.has(pin) { return @design }
  last = try @design.with_pin(pin)
  prove last.pins.all == @order_if_last(pin)
  if @leeway_for(pin.id).fits(pin) { return @move_up(pin, last) }

  proof leading_pins_stay_met(@design, last)
  prove spoils_none(@design, last)
  proof a_met_pin_fitted(@design, last, pin)
  last
}

// The design with this missed pin right behind the met ones. It's none unless that would meet it.
pub fn Ranked.with_pin_met(self, pin: Pin) -> Design? {
  claim never panics
  claim (result is not none) == (@missed.has(pin) and fits_with_the_met(@design, pin))
  claim if result is some(changed) { is_met(changed, pin) and spoils_none(@design, changed) }
  claim if result is some(changed) { changed == Design { ..@design, pins: changed.pins } }
  claim if result is some(changed) { changed.pins.all == @order_if_met(pin) }

  if not @missed.has(pin) or not @leeway_for(pin.id).fits(pin) { return none }
  @move_up(pin, try @design.without_pin(pin.id).with_pin(pin))
}

// Moves a pin that fits up from the last place, past the missed pins.
fn Ranked.move_up(self, pin: Pin, take last: Design) -> Design {
  proved require fits_with_the_met(@design, pin)
  proved require last == Design { ..@design, pins: last.pins }
  proved require last.pins.all == @order_if_last(pin)
  claim result == Design { ..@design, pins: result.pins }
  claim result.pins.all == @order_if_met(pin)
  claim is_met(result, pin) and spoils_none(@design, result)

  spec others = @design.pins.all.filter(it => it.id != pin.id)
  spec before = last.pins.all
  passed = @missed.filter(it => it != pin)
  var changed = last
  changed.pins.put_last(passed)
  proof the_pin_goes_between(self, pin, passed, before, changed.pins.all)
  proof a_pin_that_fits_is_met(@design, changed, pin, others.filter(it => not @missed.has(it)).size)
  proof leading_pins_stay_met(@design, changed)
  changed
}

// Each pin that's met, and is left as it was, is still met afterward.
pub spec fn spoils_none(design: Design, changed: Design) -> Bool {
  every pin in design.pins.all {
    if is_met(design, pin) and changed.pins.all.has(pin) { is_met(changed, pin) }
  }
}

pub proof fn putting_a_pin_spoils_none(ranked: Ranked, pin: Pin) {
  claim if ranked.with_pin(pin) is some(changed) { spoils_none(ranked.design, changed) }

  if ranked.with_pin(pin) is some(changed) {
    // Only met pins are ahead of one that was met, and was left alone.
    prove every at, kept in changed.pins.all {
      if ranked.design.pins.all.has(kept) and is_met(ranked.design, kept) {
        every higher in 0..=at { is_met(ranked.design, changed.pins.all[higher]) }
      }
    }

    leading_pins_stay_met(ranked.design, changed)
  }
}

// It's never refused, even for a locked pin or on a full timeline.
pub proof fn a_new_formation_alters_no_other_pin(ranked: Ranked, pin: Pin, formation: Formation) {
  spec design = ranked.design
  spec changed = pin.with_formation(formation)

  require design.pins.all.has(pin)

  claim ranked.with_pin(changed) is some(after)
    and after == Design { ..design, pins: after.pins }
    and every it: Pin {
      after.pins.all.has(it)
        == if it.id == pin.id { it == changed } else { design.pins.all.has(it) }
    }

  claim if formation == pin.formation { ranked.with_pin(changed) == design }
}

pub proof fn removing_a_pin_spoils_none(ranked: Ranked, id: Int) {
  claim spoils_none(ranked.design, ranked.design.without_pin(id))

  leading_pins_stay_met(ranked.design, ranked.design.without_pin(id))
}

pub proof fn looser_limits_spoil_none(ranked: Ranked, limits: Limits) {
  require is_as_loose(limits, ranked.design.limits)
  claim spoils_none(ranked.design, Design { ..ranked.design, limits })

  leading_pins_stay_met(ranked.design, Design { ..ranked.design, limits })
}

spec fn is_as_loose(looser: Limits, limits: Limits) -> Bool {
  looser.tolerance >= limits.tolerance and every speed: Speed {
    if limits.allows(speed) { looser.allows(speed) }
  }
}
