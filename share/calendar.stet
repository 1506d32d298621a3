// What one housemate did on each night.
import json { Json }

pub const max_guests = 9

pub type Guests = Int where 0 <= it <= max_guests, "Enter from 0 to 9 guests."

// Until they say otherwise, a housemate is home with no guests.
pub data Night { is_away: Bool = false, guests: Guests = 0 }

// This is saved as a row, and all of it is meant for the page.
pub Night is Json

// How many people slept in the house on this housemate's account.
pub fn Night.sleepers(self) -> Int {
  if @is_away { @guests } else { @guests + 1 }
}

// A housemate's nights, in order. A night is none if they didn't live in the house then.
pub data Calendar { nights: List<Night?> }

pub fn Calendar.lived(self) -> Int { @nights.count(night => night is not none) }
pub fn Calendar.at_home(self) -> Int { @nights.count(night => night?.is_away == false) }
pub fn Calendar.away(self) -> Int { @nights.count(night => night?.is_away == true) }
pub fn Calendar.guest_nights(self) -> Int { @nights.sum(night => Int(night?.guests else 0)) }

pub fn Calendar.slept(self) -> Int {
  // Each guest's night counts against their host, whether or not the host was home.
  claim result == @at_home() + @guest_nights()
  claim result >= 0

  @nights.sum(night => night?.sleepers() else 0)
}
