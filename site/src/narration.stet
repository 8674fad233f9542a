// What the satnav says about a trip.
import ./drivers { Driver }
import ./hints { Hint }
import ./grid { Turn }
import ./town { Car, Town }
import ./trip { Trip }

// What a car did about one direction. One that's `finished` had already parked.
pub type Reaction = drove | waited | parked | splashed | finished

pub fn reaction(before: Car, after: Car) -> Reaction {
  if before.status != :driving { return :finished }
  match after.status {
    :parked => :parked
    :afloat => :splashed
    :driving => if after == before { :waited } else { :drove }
  }
}

// Each car's reaction to the direction at this position in the list.
pub fn reactions(trip: Trip, step: Int) -> List<Reaction> {
  require 0 <= step < trip.turns.size
  claim result.size == trip.journeys.size

  // A car is said to wait just when it's on the road, and the turn isn't there.
  claim every index, stops in trip.journeys {
    (result[index] == :waited)
      == (stops[step].status == :driving
        and not trip.puzzle.town.can_take(stops[step], trip.turns[step]))
  }

  trip.journeys.map(stops => reaction(stops[step], stops[step + 1]))
}

pub data Message { headline: Text, detail: Text }

pub fn message(trip: Trip) -> Message {
  match trip.outcome() {
    :underway => progress(trip)
    :splashed => Message {
      headline: "Splash!",
      detail: "{afloat(trip)} arrived at the lake. Undo, and try another way.",
    }
    :left_behind => {
      who = subject(drivers_where(trip.cars(), car => car.status == :driving), "is", "are")
      Message {
        headline: "You parked too soon.",
        detail: "{who} still out, and the directions stop when you do. Undo, and go a longer way.",
      }
    }
    :solved => Message {
      headline: "Everyone has arrived.",
      detail: "That took {trip.turns.size.with_noun("direction", "directions")}, and nobody got wet.",
    }
  }
}

// What's said aloud when the list changes. A quick drag can undo and go a new way in one change.
pub fn remark(before: Trip, now: Trip) -> Text {
  is_only_undo = now.in_common_with(before.turns) == now.turns.size
  if is_only_undo { "Recalculating." } else { announcement(now) }
}

// What's said aloud when a direction has just been given.
fn announcement(trip: Trip) -> Text {
  turn = trip.turns.last() else return ""
  match trip.outcome() {
    :underway => turn.spoken
    :splashed => "{turn.spoken} {afloat(trip)} arrived at the lake."
    :left_behind | :solved => "{turn.spoken} {message(trip).headline}"
  }
}

fn afloat(trip: Trip) -> Text {
  subject(drivers_where(trip.cars(), car => car.status == :afloat), "has", "have")
}

pub fn advice(hint: Hint) -> Message {
  match hint {
    :go(turn, left) => Message {
      headline: "Try going {turn.label.lower_ascii()}.",
      detail: "Everyone can be parked in {left.with_noun("more direction", "more directions")}.",
    }
    :undo(count, is_needed) => {
      undo = "Undo {count.with_noun("direction", "directions")}"
      Message {
        headline: "Recalculating…",
        detail: if is_needed {
          "{undo}, and ask me again."
        } else {
          "I couldn't try every way. {undo} to get back to one that I know."
        },
      }
    }
  }
}

fn progress(trip: Trip) -> Message {
  turn = trip.turns.last() else return Message {
    headline: "Where to?",
    detail: "Drag from your red car along the streets, or use the arrows.",
  }

  Message { headline: turn.spoken, detail: account(trip, trip.turns.size - 1) }
}

// Tells how the cars took one direction, as in "Bo can't, and waits. Goldie parks."
pub fn account(trip: Trip, step: Int) -> Text {
  all = reactions(trip, step)
  var sentences = List<Text>()
  for (kind, one, several) in [
    (Reaction.waited, "can't, and waits.", "can't, and wait."),
    (Reaction.parked, "parks.", "park."),
    (Reaction.splashed, "floats away.", "float away."),
  ] {
    who = drivers_where(all, it => it == kind)
    if not who.is_empty() { sentences.push(subject(who, one, several)) }
  }

  if sentences.is_empty() { "Every car on the road obeys." } else { sentences.join(" ") }
}

// The turns that a car could take and stay dry.
pub fn prospects(town: Town, car: Car) -> Text {
  dry = Turn.all.filter(turn => town.can_take(car, turn) and not is_wet(town, car, turn))
  match car.status {
    :parked => "At the picnic."
    :afloat => "Afloat."
    :driving if dry.is_empty() => "Nowhere dry to go."
    :driving => "Can go {listed(dry.map(turn => turn.name), "or")}."
  }
}

// Warns of the turns that would put a car in the lake.
pub fn hazard(town: Town, car: Car) -> Text? {
  wet = Turn.all.filter(turn => is_wet(town, car, turn))
  if wet.is_empty() { return none }
  "Lake {listed(wet.map(turn => turn.side), "and")}!"
}

fn is_wet(town: Town, car: Car, turn: Turn) -> Bool {
  town.can_take(car, turn) and town.obey(car, turn).status == :afloat
}

// The drivers whose items pass the test, given an item for each car.
fn drivers_where<T>(items: [T], passes: fn(T) -> Bool) -> List<Driver> {
  Driver.all[..items.size].filter(driver => passes(items[Int(driver)]))
}

// Names the drivers, and adds the verb that agrees with them.
fn subject(who: [Driver], one: Str, several: Str) -> Text {
  verb = if who.size == 1 and who[0] != :you { one } else { several }
  "{listed(who.map(driver => driver.title), "and")} {verb}"
}

pub fn listed(words: [Str], conjunction: Str) -> Text {
  last = words.size - 1
  if last == 0 { words[0] } else { "{words[..last].join(", ")} {conjunction} {words[last]}" }
}
