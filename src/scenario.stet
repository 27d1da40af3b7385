// All that decides a run: its sites, their traffic, the network and how long it lasts.
import ./network { Conditions, PositiveSpan, Span }
import ./policy { RangeSize }
import ./traffic { Arrival }

// Commands per second. The clock counts microseconds.
pub type Rate = F64 where 0.0 <= it <= 1_000_000.0, "has to be from 0 to 1,000,000"

pub data Scenario {
  rates: List<Rate>,  // One for each site.
  duration: Span,     // How long clients submit commands.
  drain: Span,        // How much longer the sites then get to finish.
  conditions: Conditions,
  range: RangeSize,
  seed: Int,
  recorded: List<Arrival> = [],         // Commands besides the random ones, in any order.
  abandon_after: PositiveSpan? = none,  // How long a client waits for its answer.
}
  where not rates.is_empty()
    and recorded.all(arrival => arrival.site < rates.size and arrival.at < duration)
