// The only way to tell a buyer anything. A claim can't name the calls of a parameter, so the feed's
// claims are about the calls of `announce`, and this module leaves no way around it.
import ./feed { Notice }

// No other module can make one, change one or keep one for later.
pub check Announcement { pub notice: read Notice }

pub fn announce<E>(notice: Notice, tell: fn(Announcement) fails E) { tell(Announcement { notice }) }
