// The generated plans, and the calendar, that each comparison with the model uses.

import time
import /money { Price, Rate }
import /plans { Meter, Plan, Tier }

pub type Name = a | b | c
pub type MeterName = calls | mail | disk
pub type Few = Int where 0 <= it <= 40
pub type Cents = Int where 0 <= it <= 9999
pub data TierOffer { size: Few, price: Cents, per: Few }
pub type TierOffers = List<TierOffer> where 1 <= it.size <= 4
pub data MeterOffer { name: MeterName, included: Few, tiers: TierOffers }
pub type MeterOffers = List<MeterOffer> where it.size <= 5
pub data Offer { base: Cents, user: Few, meters: MeterOffers }

fn meter_from(offer: MeterOffer) -> Meter {
  tiers = List.filled_by(offer.tiers.size, at => Tier {
    above: offer.tiers[..at].sum(tier => tier.size + 1),
    rate: Rate { price: Price.units(offer.tiers[at].price), per: offer.tiers[at].per + 1 },
  })

  Meter { name: offer.name.name, included: offer.included, tiers }
}

// Each plan has its own meters, in its own order.
pub fn plan_from(name: Name, offer: Offer) -> Plan {
  var meters = List<Meter>()
  for meter in offer.meters {
    if meters.all(it => it.name != meter.name.name) { meters.push(meter_from(meter)) }
  }

  Plan {
    name: name.name,
    base_fee: Price.units(offer.base),
    user_fee: Price.units(offer.user * 50),
    meters,
  }
}

// The months start in December 2027, so they cross a new year and a leap day.
pub fn start(billing_day: Int, months_later: Int) -> Int {
  december = time.Date.of(2027, 12, billing_day) else panic("December has 31 days")
  (december.plus_months(months_later) else panic("it's only 2028")).day_number()
}
