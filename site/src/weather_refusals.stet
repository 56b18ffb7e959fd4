// Why a day's weather wasn't saved, and what can be saved instead.
import calls { CallError }
import ../../share/days { Weather }

// In a clash, someone else has saved other weather for the day since its form was filled in.
pub type Cause = failure(reason: Text) | clash(theirs: Weather, typed: Weather)

// The analyst was `shown` one weather and `typed` another, and the day now has what's `saved`.
// Returns none if that's already all that they typed, so that nothing need stop.
pub fn cause_of(error: CallError, shown: Weather?, typed: Weather, saved: Weather?) -> Cause? {
  if error.code == "changed_elsewhere" and saved is some(theirs) and theirs != shown {
    if in_place_of(theirs, typed) == theirs { return none }
    return :clash(theirs, typed)
  }

  :failure(error.message)
}

// What would be saved in place of theirs, whose current can't be removed.
pub fn in_place_of(theirs: Weather, typed: Weather) -> Weather {
  if typed.current is none { Weather { ..typed, current: theirs.current } } else { typed }
}
