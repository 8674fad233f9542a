// Draws the cars, their trails and their parking bays.
import ./drivers { Driver }
import ./geometry { Point }
import ./narration
import ./poses { Instant, Pose }
import ./town { Car, Status, Town }
import ./trip { Trip }

pub view Bays(town: Town, count: Int) {
  for index in 0..count {
    pose = poses.bay(town, index, count)
    <rect
      class="bay"
      x="-10"
      y="-14"
      width="20"
      height="28"
      rx="6"
      stroke={Driver.all[index].color}
      fill={Driver.all[index].color}
      transform="translate({pose.point.svg()}) rotate({pose.angle.to_fixed(1)})"
    />
  }
}

// The player's trail is drawn last, so that it's on top, and so is their car.
pub view Trails(trip: Trip, time: F64) {
  now = poses.instant(trip, time)

  for index in reverse 0..trip.puzzle.cars.size {
    <polyline
      class="trail"
      class.lead={index == 0}
      stroke={Driver.all[index].color}
      points={poses.trail(trip, index, now).map(corner => corner.svg()).join(" ")}
    />
  }
}

pub view Traffic(trip: Trip, time: F64) {
  now = poses.instant(trip, time)

  for index in reverse 0..trip.puzzle.cars.size {
    <Sprite
      driver={Driver.all[index]}
      pose={poses.during(trip, index, now)}
      status={trip.journeys[index][now.step].status}
      is_waiting={is_waiting(trip, index, now)}
    />
  }
}

// Cars that have yet to hear a direction.
pub view Waiting(town: Town, cars: [Car]) {
  for index in reverse 0..cars.size {
    <Sprite
      driver={Driver.all[index]}
      pose={poses.resting(town, cars, index)}
      status={cars[index].status}
      is_waiting={false}
    />
  }
}

// Whether the car couldn't take the direction that's playing, or else the one that has just played.
fn is_waiting(trip: Trip, index: Int, now: Instant) -> Bool {
  step = if now.share > 0.0 { now.step } else { now.step - 1 }
  step >= 0 and narration.reactions(trip, step)[index] == :waited
}

// The body is drawn facing north. The mark on its roof stays upright as it turns.
view Sprite(driver: Driver, pose: Pose, status: Status, is_waiting: Bool) {
  roof = Point { x: 0.0, y: 0.0 }.at_angle(pose.angle, -4.0)

  <g
    class="car {status.name}"
    data-driver={driver.name}
    transform="translate({pose.point.svg()}) scale({pose.scale.to_fixed(2)})"
  >
    if status == :afloat {
      <circle class="ripple" r="30"/>
      <circle class="ripple late" r="30"/>
      <circle class="life-ring" r="25"/>
      <circle class="life-ring stripes" r="25"/>
    }
    <g class="body" transform="rotate({pose.angle.to_fixed(1)})">
      <path class="beams" d="M-9 -19l-6 -21h30l-6 21z"/>
      <path class="tires" d="M-12 -13v5m24 0v-5m0 21v5m-24 0v-5"/>
      <path
        class="paint"
        fill={driver.color}
        d="M-12 -11q0 -10 8 -10h8q8 0 8 10v26q0 5 -5 5h-14q-5 0 -5 -5z"
      />
      <path class="glass" d="M-9.5 -10q9.5 -4.5 19 0l-1.5 5.5h-16zM-8 13h16l1 3.5h-18z"/>
      <path class="lamps" d="M-8.5 -17.5l3 -1.5m11 0l3 1.5"/>
    </g>
    <text fill={driver.ink} transform="translate({roof.svg()})">{driver.mark()}</text>
    if is_waiting {
      <g class="puzzled">
        <path d="M8 -10l3 -9a10 10 0 1 1 6 4z" stroke={driver.color}/>
        <text x="19" y="-25">"?"</text>
      </g>
    }
  </g>
}
