// Which rings go around some ground.

// How many times a ring goes around some ground, counterclockwise. `ring` is an index.
pub data Winding { ring: Size, turns: Int }

pub type Windings { pub readonly list: List<Winding> }
  // Each ring is listed at most once, in order, and only if it goes around the ground.
  claim every later in 0..@list.size {
    every earlier in 0..later { @list[earlier].ring < @list[later].ring }
  }
  claim every winding in @list { winding.turns != 0 }

pub spec fn Windings.has(self, ring: Int) -> Bool {
  any winding in @list { winding.ring == ring }
}

spec fn Windings.turns_of(self, ring: Size) -> Int {
  @list.sum(winding => if winding.ring == ring { winding.turns } else { 0 })
}

pub fn Windings.new() -> Windings {
  claim result.list.is_empty()

  Windings { list: [] }
}

pub fn Windings.add(edit self, gain: Winding) {
  require gain.turns != 0
  claim every ring: Size {
    @turns_of(ring) == (old self).turns_of(ring) + if ring == gain.ring { gain.turns } else { 0 }
  }

  at = @list.partition_point(winding => winding.ring < gain.ring)
  if at == @list.size or @list[at].ring != gain.ring { return @list.insert(at, gain) }
  @list[at].turns += gain.turns
  if @list[at].turns == 0 { @list.remove(at) }
}
