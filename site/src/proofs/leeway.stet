// Why a pin that has room would be met, and no other would.
part of leeway

proof fn room_foretells_a_hoop(rest: Design, changed: Design, pin: Pin, hoop: Size) {
  require hoop < rest.hoops and changed == Design { ..rest, pins: changed.pins }
  require changed.pins.all == rest.pins.all + [pin]
  claim is_met_by(changed, hoop, pin) == has_room(rest, hoop, pin)

  targets = targets_for(rest.pins.all, hoop, rest.hoops)
  longer = targets_for(changed.pins.all, hoop, changed.hoops)
  chosen = plan_motions(changed)[hoop]
  the_last_is_met_if_it_can_be(targets, longer, chosen, chosen, rest.limits)
  prove every other: Motion {
    if favors_earlier_pins(rest, hoop, other) and is_in_place(rest, hoop, other, pin) {
      is_in_place(changed, hoop, chosen, pin)
    }
  } by {
    the_last_is_met_if_it_can_be(targets, longer, chosen, other, rest.limits)
  }
}

// A Leeway never plans the motions, and yet it knows whether they would meet a new or changed pin.
proof fn room_foretells_the_plan(design: Design, pin: Pin) {
  require not design.pins.all.has(pin)

  spec rest = design.without_pin(pin.id)
  claim would_be_met(design, pin) == (design.pins.accepts(pin) and all_have_room(rest, pin))

  if design.with_pin(pin) is some(changed) {
    prove every hoop in 0..design.hoops {
      is_met_by(changed, hoop, pin) == has_room(rest, hoop, pin)
    } by {
      room_foretells_a_hoop(rest, changed, pin, hoop)
    }
  }
}

proof fn room_foretells_a_new_pin(design: Design, pin: Pin) {
  require every other in design.pins.all { other.id != pin.id }
  claim every it: Pin {
    if is_placing(it, pin) {
      would_be_met(design, it)
        == (design.pins.all.size < max_pins
          and design.pins.on_beat(it.beat) is none
          and all_have_room(design, it))
    }
  } by {
    filter_all(design.pins.all, other => other.id != it.id)
    room_foretells_the_plan(design, it)
  }
}
