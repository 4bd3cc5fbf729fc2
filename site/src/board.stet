// The map that the player works on. It turns the pointer and the arrow keys into points of the
// town.
import widgets/shortcuts
import ./fingers { Act, Fingers, Touch, units_per_pixel }
import ./geometry { Point, map_radius }

type Key = up | down | left | right | confirm | undo

const commands: List<shortcuts.Command<Key>> = [
  shortcuts.Command { id: Key.up, label: "Go up", keys: "up" },
  shortcuts.Command { id: Key.down, label: "Go down", keys: "down" },
  shortcuts.Command { id: Key.left, label: "Go left", keys: "left" },
  shortcuts.Command { id: Key.right, label: "Go right", keys: "right" },
  shortcuts.Command { id: Key.confirm, label: "Choose this place", keys: "enter" },
  shortcuts.Command { id: Key.undo, label: "Step back", keys: "backspace" },
]

// A press is heard at once, and may go on to sweep. A pick is for what can't be taken back, so a
// finger only makes one by a tap.
pub view Board(
  label: Str,
  children: view(),
  on.press: Point,
  on.sweep: Point,
  on.pick: Point,
  on.arrow: Point,
  on.confirm,
  on.undo,
) {
  var listener = shortcuts.Listener()
  var held_pointer: Int? = none
  var touching = Fingers()

  fn follow(event: PointerEvent, act: Act) {
    if event.touch and @touching.follow(touch_of(event, act)) is some(spot) { on.pick(spot) }
  }

  fn run(key: Key, is_held: Bool) {
    match key {
      :up => on.arrow(Point { y: -1 })
      :down => on.arrow(Point { y: 1 })
      :left => on.arrow(Point { x: -1 })
      :right => on.arrow(Point { x: 1 })
      // An Enter that's still held from pressing a button mustn't become a guess.
      :confirm => if not is_held { on.confirm() }
      :undo => on.undo()
    }
  }

  <div
    id="board"
    class="map board"
    role="application"
    aria-label={label}
    tabindex="0"
    autofocus
    on.keydown={if @listener.press(event, commands) is some(key) { run(key, event.repeat) }}
    on.pointerdown={
      if event.button != 0 { return }
      @held_pointer = event.id
      on.press(on_map(event))
      if event.touch { follow(event, :landed) } else { on.pick(on_map(event)) }
    }
    on.pointermove={
      if @held_pointer == event.id { on.sweep(on_map(event)) }
      follow(event, :moved)
    }
    on.pointerup={
      @held_pointer = none
      follow(event, :lifted)
    }
    on.pointercancel={
      @held_pointer = none
      follow(event, :canceled)
    }
    // A finger that has been down since before this board was drawn may lift beside it, unheard.
    on.pointerleave={follow(event, :canceled)}
  >
    children()
  </div>
}

// One sheet of a map, in the town's own coordinates. Sheets lie on top of each other.
pub view Sheet(children: view(), ...svg) {
  <svg viewBox="-1000 -1000 2000 2000" aria-hidden="true" ...>children()</svg>
}

fn touch_of(event: PointerEvent, act: Act) -> Touch {
  on_screen = Point { x: screen_units(event.client_x), y: screen_units(event.client_y) }
  Touch { finger: event.id, act, on_screen, in_town: on_map(event) }
}

fn screen_units(pixels: F64) -> Int { (pixels * F64(units_per_pixel)).round().to_int_clamped() }

fn on_map(event: PointerEvent) -> Point {
  Point { x: coordinate(event.x / event.width), y: coordinate(event.y / event.height) }
}

fn coordinate(fraction: F64) -> Int {
  ((2.0 * fraction - 1.0) * F64(map_radius)).to_int_clamped(-map_radius, map_radius)
}
