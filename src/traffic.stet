// Traffic that a team has recorded.
import ./network { Span }
import ./protocol { SiteId }

// A client came to this site with a command at this time.
pub data Arrival { at: Span, site: SiteId }

pub Arrival is Ordered
