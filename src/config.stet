// What the operator has chosen, and what that means for a screen that joins.
import addr { Addr }
import ./bucket { Quota, Rate, ShareRate }
import ./footage { Delay, Uptime }
import ./reserve { Reserves }
import ./wire { Join }

pub data Settings {
  capacity: Rate,
  delay: Delay,
  screens_per_host: Int,
  reserves: Reserves = [],
  repairs_per_screen: ShareRate? = none,
}

pub fn Settings.reserve_of(self, screen: Join, host: Addr) -> Size? {
  @reserves.find_where(each => each.covers(screen.name, host))
}

pub fn Settings.new_quota(self, reserve: Size?, now: Uptime) -> Quota? {
  if reserve is none { bucket.new_quota(try @repairs_per_screen, now) } else { none }
}
