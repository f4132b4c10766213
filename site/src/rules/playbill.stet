// An act's nights, as the playbill lists them.
import ./deal { Night, last_night }
import ./laurels { Honors }

const nights_per_page = 50

// A night has honors once it's spent. Nothing here comes from its ropes.
pub data Listing { key night: Night, honors: Honors? }

pub data Totals { nights: Int, roses: Int, laurels: Int }

pub fn page_of(night: Night) -> Size { (night - 1) / nights_per_page + 1 }

pub fn page_count() -> Size { page_of(last_night) }

pub fn on_page(listings: [Listing], page: Int) -> List<Listing> {
  listings.filter(listing => page_of(listing.night) == page)
}

pub fn totals(listings: [Listing]) -> Totals {
  played = listings.filter_map(listing => listing.honors)
  Totals {
    nights: played.size,
    roses: played.sum(honors => honors.roses),
    laurels: played.count(honors => honors.has_laurel),
  }
}

pub fn read_night(typed: Str) -> Night? { Night.of(try typed.trim().parse_digits(10)) }

expect page_of(1) == 1 and page_of(50) == 1 and page_of(51) == 2 and page_count() == 21
expect ["1", " 77 ", "1001"].filter_map(read_night) == [1, 77, 1001]

expect ["", "0", "1002", "-1", "7.5", "1e2", "7 7", "18446744073709551617"].filter_map(read_night)
  == []
