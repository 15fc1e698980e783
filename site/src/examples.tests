import ./plan { find_misses, plan_motions }

test "every example meets all its appointments" {
  for example in Example.all {
    design = example.design()
    motions = plan_motions(design)
    for pin in design.pins.all { expect find_misses(design, motions, pin) == [] }
  }
}

test "each hoop of the music box makes one more turn than the last" {
  for hoop, motion in plan_motions(Example.music_box.design()) {
    expect motion.speed == hoop + 1 and motion.start == (hoop + 1) * 120 % 360
  }
}
