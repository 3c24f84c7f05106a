// The one place that calls a caller's `on_hit`. It keeps a record of those calls, for proofs.

import ./hit { Hit }

// Only `send` can add a hit to this. It can't be copied or dropped, so each call that it records
// ends up in the detector's record just once.
pub unique type Reports { pub readonly hits: ProofOnly<List<Hit>> } must finish

pub fn Reports.new() -> Reports {
  claim result.hits.size == 0

  Reports { hits: proof_only([]) }
}

pub inline fn Reports.send(edit self, hit: Hit, on_hit: fn(Hit)) {
  claim @hits == old @hits + [hit]

  on_hit(hit)
  @hits = proof_only(@hits + [hit])
}

pub fn Reports.add_to(take self, edit record: ProofOnly<List<Hit>>) {
  claim record == old record + @hits

  Reports { hits: _hits } = take self
  record = proof_only(record + _hits)
}
