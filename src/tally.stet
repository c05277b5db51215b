// Counts where all of one entry's amount has got to.

// It's still stored in its place, set out in the room that has this position, or used up.
pub type Whereabouts = stored | out(Size) | used_up

pub type Tally {
  // The entry's amount in her file.
  pub readonly written: u32,
  pub readonly stored: u32,
  // How much is out, by room.
  pub readonly out: Map<Size, u32> = Map(),
  // The rooms where some is out that no helper was told to get ready to use.
  pub readonly unready: Set<Size> = Set(),
  pub readonly used_up: u32 = 0,
}
  claim @stored + @out.values().sum() + @used_up == @written
  claim every method { @written == old @written }

pub fn Tally.new(written: u32) -> Tally {
  claim result.written == written and result.stored == written and result.unready.is_empty()

  Tally { written, stored: written }
}

pub fn Tally.amount(self, whereabouts: Whereabouts) -> u32 {
  match whereabouts {
    :stored => @stored
    :out(room) => @out.get(room) else 0
    :used_up => @used_up
  }
}

// Returns the rooms where some is out, in the file's order.
pub fn Tally.rooms(self) -> List<Size> { @out.keys().sorted() }

// `gets_ready` is true if the helper is told to get it ready to use. It then stays so while it's
// out.
pub fn Tally.move(
  edit self,
  amount: u32,
  from: Whereabouts,
  to: Whereabouts,
  gets_ready: Bool = false,
) {
  require amount <= @amount(from)
  claim every other: Whereabouts {
    @amount(other) + (if other == from { amount } else { 0 })
      == (old self).amount(other) + (if other == to { amount } else { 0 })
  }

  claim if gets_ready or to is not :out(_) {
    every room in @unready { (old @unready).has(room) }
  }

  claim if amount > 0 and from is :stored and to is :out(room) and not gets_ready {
    @unready.has(room)
  }

  if amount == 0 { return }
  left = @amount(from) - amount
  is_ready = gets_ready or (from is :out(room) and not @unready.has(room))
  match from {
    :stored => @stored = left
    :out(room) if left == 0 => {
      _ = @out.swap_remove(room)
      _ = @unready.swap_remove(room)
    }
    :out(room) => @out[room] = left
    :used_up => @used_up = left
  }

  match to {
    :stored => @stored += amount
    :out(room) => {
      @out.get_or_insert(room, 0) += amount
      if not is_ready { _ = @unready.add(room) }
    }
    :used_up => @used_up += amount
  }
}
