// Who is called to lead and to follow in the next round. That takes three steps, each in a file of
// its own: choosing roles, counting each role's places, and crossing dancers over.
part sides/roles, sides/places, sides/crossing, proofs/sides

import random
import ./audition { Audition, DancerNumber, Entry, Role }
import ./rotation
import ./round { Round }
import ./setup { Setup }
import ./standings { Standings }

// The dancers who would take one role. Those in `helpers` aren't being assessed in any role, and
// dance only if someone who is needs a partner.
pub data Side { assessed: List<DancerNumber> = [], helpers: List<DancerNumber> = [] }

pub fn Side.size(self) -> Size { @assessed.size + @helpers.size }

pub data Sides { leaders: Side = Side {}, followers: Side = Side {} }

pub fn Sides.side(self, role: Role) -> edit Side {
  if role is :leader { @leaders } else { @followers }
}
