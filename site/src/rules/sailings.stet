// A service's weekly sailings from its first port, and which of them a ship should take.
import ./clock { Time, hour, week }
import ./ship { Ship }

// A ship that's later than this for its next round trip waits for the week after.
pub const grace = 48 * hour

// Those before `open` have been made or missed. One of the rest is taken only while a ship in the
// fleet has it, so a ship that's given up in the first port leaves its sailing for another.
pub type Sailings { pub readonly first: Time, pub readonly open: Time }
  claim @open >= @first and @open % week == @first % week

pub fn Sailings.new(first: Time) -> Sailings { Sailings { first, open: first } }

pub spec fn Sailings.has(self, time: Time) -> Bool {
  time >= @first and time % week == @first % week
}

pub spec fn is_taken(sailing: Time, fleet: [Ship]) -> Bool {
  any ship in fleet { ship.sailing == sailing }
}

pub spec fn none_shared(ships: [Ship]) -> Bool {
  every later in 0..ships.size {
    every earlier in 0..later { ships[earlier].sailing != ships[later].sailing }
  }
}

// Each ship has one of these sailings, and in the first port it's ready within the grace of it.
pub spec fn Sailings.are_kept_by(self, fleet: [Ship]) -> Bool {
  every ship in fleet {
    @has(ship.sailing) and (ship.leg > 0 or ship.ready <= ship.sailing + grace)
  }
}

// Each open sailing that's earlier than a ship's own, and that it could have made, has a ship.
pub spec fn Sailings.none_skipped(self, fleet: [Ship]) -> Bool {
  every ship in fleet {
    every earlier: Time {
      could_make = ship.leg == 0 and ship.ready <= earlier + grace
      if @has(earlier) and could_make and @open <= earlier < ship.sailing {
        is_taken(earlier, fleet)
      }
    }
  }
}

// The earliest that has no ship, for one that's ready at this time.
pub fn Sailings.first_free(self, fleet: [Ship], ready: Time) -> Time {
  claim result >= @open and @has(result) and ready <= result + grace and not is_taken(result, fleet)
  claim every earlier: Time {
    if @has(earlier) and @open <= earlier < result and ready <= earlier + grace {
      is_taken(earlier, fleet)
    }
  }

  var sailing = @open
  while sailing + grace < ready or fleet.any(ship => ship.sailing == sailing) { sailing += week }
  sailing
}

// A sailing that has been made isn't offered again when its ship is done with it.
pub fn Sailings.close(edit self, made: Time) {
  claim @first == old @first and @open > made
  claim old @open <= @open <= max(old @open, made + week)

  while @open <= made { @open += week }
}
