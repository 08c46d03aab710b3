// How many ships a service is asked to run, and so how many weeks its round trip is meant to take.
import ./timetable { Weeks }

const most_added = 3

// `chosen` is none while the service is on "Auto".
pub type FleetSize { pub readonly usual: Weeks, pub readonly chosen: Weeks? = none }
  claim if @chosen is some(ships) { @usual <= ships <= @usual + 3 }

pub fn FleetSize.new(usual: Weeks) -> FleetSize { FleetSize { usual } }

// The numbers that can be chosen.
pub fn FleetSize.offers(self) -> List<Weeks> {
  claim result.size == 4 and every i, ships in result { ships == @usual + i }

  List.filled_by(most_added + 1, added => @usual + added)
}

pub fn FleetSize.choose(edit self, ships: Weeks?) {
  require if ships is some(number) { @usual <= number <= @usual + most_added }
  claim @chosen == ships and @usual == old @usual

  @chosen = ships
}

pub fn FleetSize.wanted(self) -> Weeks { @chosen else @usual }
