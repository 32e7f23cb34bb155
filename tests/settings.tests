// The kinds of generated world that rules.tests and watches.tests each try.
import pushers { Placed }
import ./generators {
  random_convoy, random_invasion, random_knot, random_platform, random_scene, random_sprawl,
  random_town, random_yard,
}
import ./scenes { rationed }

// Each runs for as long as things keep happening in it. Its watch is often shorter, because the
// plain model is slow to find machines.
pub table Setting | tick_count: Int | watch: Int {
  tangle          | 8               | 4
  knot            | 4               | 3
  yard            | 6               | 6
  platform        | 8               | 4
  town            | 60              | 20
  convoy          | 60              | 30
  sprawl          | 12              | 5
  invasion        | 30              | 3
  rationed_tangle | 8               | 4
  rationed_knot   | 4               | 3
  rationed_yard   | 6               | 6
  rationed_town   | 30              | 12
}

pub fn Setting.scene(self, seed: u64) -> List<Placed> {
  match self {
    :tangle => random_scene(seed)
    :knot => random_knot(seed)
    :yard => random_yard(seed)
    :platform => random_platform(seed)
    :town => random_town(seed)
    :convoy => random_convoy(seed)
    :sprawl => random_sprawl(seed)
    :invasion => random_invasion(seed)
    :rationed_tangle => rationed(random_scene(seed), seed)
    :rationed_knot => rationed(random_knot(seed), seed)
    :rationed_yard => rationed(random_yard(seed), seed)
    :rationed_town => rationed(random_town(seed), seed)
  }
}
