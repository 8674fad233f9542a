// A burst in the colors of the cars that have parked.
import ./drivers { Driver }
import ./geometry { Point }

const pieces = 54

pub view Confetti(from: Point, colors: Int) {
  <g class="confetti" transform="translate({from.svg()})">
    for index in 0..pieces {
      // The golden angle spreads the pieces evenly, with no pattern to see.
      <g transform="rotate({F64(index) * 137.5})">
        <rect
          width="7"
          height="4"
          fill={Driver.all[index % colors].color}
          style.--throw="{60 + index * 3}px"
          style.animation-duration="{1100 + index % 7 * 130}ms"
        />
      </g>
    }
  </g>
}
