// Designs to start from.
import ./design { Design }
import ./limits { Limits }
import ./pins { Pin, Pins }
import ./scene { Style }

pub table Example | label: Str {
  music_box       | "Music box"
  wave_and_star   | "Wave and star"
  nautilus        | "Nautilus"
  pendulums       | "Pendulums"
  valentine       | "Valentine"
  empty           | "Empty timeline"
}

pub fn Example.design(self) -> Design {
  match self {
    :music_box => Design {
      pins: Pins.from([
        Pin { id: 0, formation: :three_star, beat: 0 },
        Pin { id: 1, formation: :galaxy, beat: 22 },
        Pin { id: 2, formation: :cross, beat: 50, is_mirrored: true },
        Pin { id: 3, formation: :line, beat: 80 },
        Pin { id: 4, formation: :five_star, beat: 104 },
      ]),
    }
    :wave_and_star => Design {
      pins: Pins.from([
        Pin { id: 0, formation: :wave, beat: 0 },
        Pin { id: 1, formation: :three_star, beat: 47 },
      ]),
      hoops: 36,
      limits: Limits { direction: :either, tolerance: 2 },
      seconds: 90,
      style: Style { colors: :glacier, has_thread: false },
    }
    :nautilus => Design {
      pins: Pins.from([
        Pin { id: 0, formation: :spiral, beat: 0 },
        Pin { id: 1, formation: :five_star, beat: 20 },
        Pin { id: 2, formation: :pinwheel, beat: 37 },
        Pin { id: 3, formation: :bar, beat: 56 },
      ]),
      hoops: 48,
      limits: Limits { fastest: 48, tolerance: 0 },
      seconds: 120,
      style: Style { layout: :petals, has_thread: false },
    }
    :pendulums => Design {
      pins: Pins.from([
        Pin { id: 0, formation: :spiral, beat: 0 },
        Pin { id: 1, formation: :three_star, beat: 36 },
        Pin { id: 2, formation: :galaxy, beat: 58 },
      ]),
      limits: Limits { tolerance: 0 },
      style: Style { layout: :rows, colors: :glacier, has_thread: false },
    }
    :valentine => Design {
      pins: Pins.from([
        Pin { id: 0, formation: :heart, beat: 0 },
        Pin { id: 1, formation: :line, beat: 57 },
      ]),
      hoops: 40,
      limits: Limits { direction: :either, tolerance: 3 },
      seconds: 36,
      style: Style { colors: :ember },
    }
    :empty => Design { limits: Limits { direction: :either } }
  }
}
