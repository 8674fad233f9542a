// Draws the cars, and their parking bays.
import ./drivers { Driver }
import ./geometry { Point }
import ./poses { Pose }
import ./puzzle { Puzzle }

pub view Bays(puzzle: Puzzle) {
  for index in 0..puzzle.cars.size {
    pose = poses.bay(puzzle.town, index, puzzle.cars.size)
    <rect
      class="bay"
      x="-10"
      y="-14"
      width="20"
      height="28"
      rx="6"
      stroke={Driver.all[index].color}
      fill={Driver.all[index].color}
      transform="translate({pose.point.svg()}) rotate({pose.angle.to_fixed(1)})"
    />
  }
}

// The body is drawn facing north. The mark on its roof stays upright as it turns.
pub view Sprite(driver: Driver, pose: Pose) {
  roof = Point { x: 0.0, y: 0.0 }.at_angle(pose.angle, -4.0)

  <g
    class="car"
    data-driver={driver.name}
    transform="translate({pose.point.svg()}) scale({pose.scale.to_fixed(2)})"
  >
    <g class="body" transform="rotate({pose.angle.to_fixed(1)})">
      <path class="beams" d="M-9 -19l-6 -21h30l-6 21z"/>
      <path class="tires" d="M-12 -13v5m24 0v-5m0 21v5m-24 0v-5"/>
      <path
        class="paint"
        fill={driver.color}
        d="M-12 -11q0 -10 8 -10h8q8 0 8 10v26q0 5 -5 5h-14q-5 0 -5 -5z"
      />
      <path class="glass" d="M-9.5 -10q9.5 -4.5 19 0l-1.5 5.5h-16zM-8 13h16l1 3.5h-18z"/>
      <path class="lamps" d="M-8.5 -17.5l3 -1.5m11 0l3 1.5"/>
    </g>
    <text fill={driver.ink} transform="translate({roof.svg()})">{driver.mark()}</text>
  </g>
}
