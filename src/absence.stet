// What it means for the catalog that one network failed in the last run.
import ./period { Period }
import ./stations { Site }

// `fetched` was the catalog's period when this network last answered. Only one can be absent, since
// a run needs the other, and brings that up to date.
pub data Absence { network: Text, fetched: Period }

// Returns the part of `period` for which the site's picks have come from every network that lists
// it.
pub fn heard_part(period: Period, site: Site, absence: Absence?) -> Period {
  claim every moment: Moment {
    result.has(moment) == (period.has(moment) and not is_unheard(site, moment, absence))
  }

  some(Absence { network, fetched }) = absence else return period
  if not site.listings.any(station => station.is_in(network)) { return period }
  Period { from: max(period.from, fetched.from), to: min(period.to, fetched.to) }
}

// The absent network lists this site, and hasn't sent its picks of this moment.
pub spec fn is_unheard(site: Site, moment: Moment, absence: Absence?) -> Bool {
  absence is some(absent)
    and not absent.fetched.has(moment)
    and any station in site.listings { station.is_in(absent.network) }
}
