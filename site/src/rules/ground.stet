// The plan of the seabed. The whale lies along the top, and the floor is the rest.
import ../shapes/plane { Area, point }

pub const seabed = Area { left: 0.0, top: 0.0, right: 1200.0, bottom: 940.0 }
pub const floor = Area { left: 46.0, top: 400.0, right: 1154.0, bottom: 894.0 }
pub const whale = Area { left: 90.0, top: 60.0, right: 1140.0, bottom: 370.0 }
pub const whale_middle = point(500.0, 220.0)

// Where the hagfish lays its head when there's nothing left to eat.
pub const resting_place = point(1040.0, 320.0)
