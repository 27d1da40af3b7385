// One site's guess at which of its peers have gone silent, and whether it should revoke their
// turns. A wrong guess costs time, but never agreement.
//
// A site is "able" while it hears a majority. One that isn't can't get its slots decided, so it's
// as good as silent. Sites also vouch for each other, so that one broken link gets nobody revoked.
// One hop is enough for that, since any two able sites have a peer in common.
import ./protocol { SiteCount, SiteId }

data Peer {
  last_heard: Duration = 0s,
  last_able: Duration = 0s,     // By its own word.
  last_vouched: Duration = 0s,  // When it was last able, by anyone's word.
}

// For each site, how long ago it was last able by its own word. Clocks needn't agree.
pub type Sightings = List<Duration>

pub type Watch {
  site: SiteId,
  patience: Duration,
  peers: List<Peer>,
  now: Duration = 0s,
  last_alone: Duration = 0s,  // When this site last couldn't hear a majority.
}

pub fn Watch.new(site: SiteId, site_count: SiteCount, patience: Duration) -> Watch {
  Watch { site, patience, peers: List.filled(site_count, Peer {}) }
}

pub fn Watch.advance(edit self, now: Duration) {
  @now = now
  @peers[@site].last_heard = now
  if @hears_majority() {
    @peers[@site] = Peer { last_heard: now, last_able: now, last_vouched: now }
  } else {
    @last_alone = now
  }
}

pub fn Watch.sightings(self) -> Sightings { @peers.map(peer => @now - peer.last_able) }

pub fn Watch.hear(edit self, from: SiteId, sightings: Sightings) {
  @peers[from].last_heard = @now
  @peers[from].last_able = max(@peers[from].last_able, @now - sightings[from])
  for site, age in sightings {
    @peers[site].last_vouched = max(@peers[site].last_vouched, @now - age)
  }

  // If that made a majority, the next packet has to say so, or its commands would get it revoked.
  @advance(@now)
}

pub fn Watch.hears_majority(self) -> Bool { @heard_majority_within(@patience) }

// True if this site is able, or hears one that is. Otherwise it has nobody to learn from.
pub fn Watch.is_in_touch(self) -> Bool { @peers.any(peer => @is_recent(peer.last_able)) }

// The lowest site that isn't silent does the revoking, so that revokers seldom compete. It's
// inlined since a site asks this of every peer after every event.
pub inline fn Watch.should_revoke(self, owner: SiteId) -> Bool {
  @is_silent(@peers[owner])
    and @peers[..@site].all(peer => @is_silent(peer))
    and @is_well_connected()
}

// A site that's being cut off loses its peers one at a time, and regains them one at a time. It
// mustn't blame the first to go or the last to return.
fn Watch.is_well_connected(self) -> Bool {
  @heard_majority_within(@patience / 2) and not @is_recent(@last_alone)
}

fn Watch.heard_majority_within(self, time: Duration) -> Bool {
  @peers.count(peer => @now - peer.last_heard <= time) > @peers.size / 2
}

fn Watch.is_silent(self, peer: Peer) -> Bool { not @is_recent(peer.last_vouched) }

fn Watch.is_recent(self, time: Duration) -> Bool { @now - time <= @patience }
