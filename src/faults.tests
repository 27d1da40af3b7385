// Faults for the tests that run a whole cluster.
import random

pub fn during(failure: Failure, start: Duration, end: Duration?) -> Fault {
  Fault { failure, period: Period { start, end } }
}

pub fn for_good(failure: Failure) -> Fault { during(failure, 500ms, none) }

// The failure comes once in each period, from the first second up to `end`.
pub fn flapping(
  failure: Failure,
  length: Duration,
  period: Duration,
  end: Duration,
) -> List<Fault> {
  List.filled_by((end - 1s + period - 1us) / period, index => {
    start = 1s + period * index
    during(failure, start, start + length)
  })
}

// How random faults are drawn. Each range includes both of its ends.
pub data FaultMix {
  count: (Int, Int) = (1, 6),
  step: Duration = 1ms,            // Coarse steps make faults overlap or meet more often.
  start: (Int, Int) = (0, 1999),   // In steps.
  length: (Int, Int) = (0, 1999),  // In steps.
  far_side: (Int, Int) = (1, 1),   // How many sites are on the far side of a cut.
}

// Each fault strikes up to half of the sites. Random numbers from a seed give busier schedules than
// generated lists do, which are mostly tiny.
pub fn random_faults(site_count: Int, seed: Int, mix: FaultMix = FaultMix {}) -> List<Fault> {
  var rng = random.new(seed)
  List.filled_by(draw(edit rng, mix.count), _ => {
    var sites = List.filled_by(site_count, id => SiteId(id))
    rng.shuffle(edit sites)
    near = copy sites[..rng.between(1, site_count / 2)]
    failure: Failure = match rng.below(3) {
      0 => :down(near)
      1 => :isolated(near)
      else => :cut(near, copy sites.last_items(draw(edit rng, mix.far_side)))
    }

    start = mix.step * draw(edit rng, mix.start)
    during(failure, start, start + mix.step * draw(edit rng, mix.length))
  })
}

fn draw(edit rng: random.Rng, range: (Int, Int)) -> Int { rng.between(range.0, range.1) }
