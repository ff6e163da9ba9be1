// What will become of each mouse if the keeper does nothing more. It's found by running the real
// rules ahead on a copy of the glacier.
import ./calendar { hours_per_day }
import ./glacier { Glacier }
import ./mouse { Tumble }

pub const days_ahead = 6

// If `is_doomed`, the last of the tumbles ends in a crack.
pub data Outlook { tumbles: List<Tumble> = [], is_doomed: Bool = false }

pub type Forecast { future: Glacier }

// A forecast holds until the keeper touches the ice, and then a new one is needed.
pub fn Forecast.new(glacier: Glacier) -> Forecast {
  var forecast = Forecast { future: glacier }
  for _ in 0..days_ahead * hours_per_day { forecast.pass_hour() }

  forecast
}

pub fn Forecast.pass_hour(edit self) {
  @future.thaw()
  @future.pass_hour()
}

// There's an outlook for each mouse, by its id.
pub fn Forecast.outlooks(self, glacier: Glacier) -> List<Outlook> {
  List.filled_by(glacier.herd.mice.size, id => {
    (now, then) = (glacier.herd.mice[id], @future.herd.mice[id])
    Outlook { tumbles: then.trail[now.trail.size..], is_doomed: then.is_lost and not now.is_lost }
  })
}

pub data Danger { key id: Int, hour: Int }

// The mice that will fall into a crack, with the soonest first.
pub fn dangers(outlooks: [Outlook]) -> List<Danger> {
  var found = List<Danger>()
  for id, outlook in outlooks {
    if outlook.is_doomed and outlook.tumbles.last() is some(fall) {
      found.push(Danger { id, hour: fall.hour })
    }
  }

  found.sorted_by(danger => danger.hour)
}
