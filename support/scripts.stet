// What the scripts in test/ share.

import big { Nat }

// A script fails with this. `what` names the thing that was wrong, such as "the number of tries".
pub data Wrong { what: Text }

pub fn nat(number: Int) -> Nat { Nat.from_u64(u64(number)) }
