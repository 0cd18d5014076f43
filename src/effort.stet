// A search measures its work in steps, so that a connection's searches can be given equal shares.
// These say about how many steps the rest of a turn's work is worth.

pub const effort_per_turn = 20
pub const effort_per_atom = 2      // To screen a compound, and again to set up its comparison.
pub const effort_per_finding = 60  // This also keeps what one round sends small.

// For claims. It's the cost of a hit in the largest compound, with a turn's last step.
pub const costliest_turn = 9_080
