// Aircraft and flights that several files of tests use.
import ./aircraft { Aircraft }
import ./flight { Flight, Runway }
import ./sheet { Sheet, sarus }

pub fn sarus_with(change: fn(edit Sheet)) -> Aircraft {
  var changed = copy sarus
  change(edit changed)
  Aircraft.of(changed) else panic("the changed sheet has a fault")
}

pub fn plain_sarus() -> Aircraft {
  sarus_with(_ => {})
}

pub const hot_delhi = Flight {
  distance: 2240,
  tailwind: 0,
  diversion: 200,
  runway: Runway { temperature: 44, elevation: 237 },
}
