// The square that stands for a driver in a list, with the color and the mark of their car.
import ./drivers { Driver }

pub view Badge(driver: Driver) {
  <span
    class="mark"
    aria-hidden="true"
    style.background-color={driver.color}
    style.color={driver.ink}
  >
    {driver.mark()}
  </span>
}
