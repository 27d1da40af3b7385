// One site's guess at which of its peers have gone silent, and whether it should revoke their
// turns. A wrong guess costs time, but never agreement.
import ./protocol { SiteCount, SiteId }

data Peer {
  last_heard: Duration = 0s,
  last_able: Duration = 0s,  // When it last said that it could hear a majority.
}

pub type Watch {
  site: SiteId,
  patience: Duration,
  peers: List<Peer>,
  now: Duration = 0s,
  last_alone: Duration = 0s,  // When this site last couldn't hear a majority.
}

pub fn Watch.new(site: SiteId, site_count: SiteCount, patience: Duration) -> Watch {
  Watch { site, patience, peers: List.filled(site_count, Peer {}) }
}

pub fn Watch.advance(edit self, now: Duration) {
  @now = now
  @peers[@site] = Peer { last_heard: now, last_able: now }
  if not @hears_majority() { @last_alone = now }
}

pub fn Watch.hear(edit self, peer: SiteId, hears_majority: Bool) {
  @peers[peer].last_heard = @now
  if hears_majority { @peers[peer].last_able = @now }
}

pub fn Watch.hears_majority(self) -> Bool { @heard_majority_within(@patience) }

fn Watch.heard_majority_within(self, time: Duration) -> Bool {
  @peers.count(peer => @now - peer.last_heard <= time) > @peers.size / 2
}

// The lowest site that isn't silent does the revoking, so that revokers seldom compete.
pub fn Watch.should_revoke(self, owner: SiteId) -> Bool {
  @is_silent(@peers[owner])
    and @peers[..@site].all(peer => @is_silent(peer))
    and @is_well_connected()
}

// A site that's being cut off loses its peers one at a time, and regains them one at a time. It
// mustn't blame the first to go or the last to return.
fn Watch.is_well_connected(self) -> Bool {
  @heard_majority_within(@patience / 2) and not @is_recent(@last_alone)
}

// A peer that can't hear a majority can't get its slots decided, so it's as good as silent.
fn Watch.is_silent(self, peer: Peer) -> Bool { not @is_recent(peer.last_able) }

fn Watch.is_recent(self, time: Duration) -> Bool { @now - time <= @patience }
