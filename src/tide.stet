// The water is low on one night of the week.
import ./boat { Depth, Night }

// Saturday.
pub const low_night: Night = 5

// How much water the tide takes from every raft, in tenths of a meter.
pub const fall = 3

// The depth on the other six nights. No berth dries out.
pub type UsualDepth = Depth where it > fall

pub fn depth_on(night: Night, usual: UsualDepth) -> Depth {
  if night == low_night { usual - fall } else { usual }
}

// The shallowest that the water gets during a stay.
pub fn least_depth(tonight: Night, last_night: Night, usual: UsualDepth) -> Depth {
  depth_on(if tonight <= low_night <= last_night { low_night } else { tonight }, usual)
}
