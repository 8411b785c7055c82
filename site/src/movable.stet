// Lets a planner move a place on the diagram, by dragging it or with the arrow keys.
import ../../share/place { Spot }
import ./geometry { Point, column_width, place_width, row_height }

pub view Movable(spot: Spot, is_enabled: Bool, children: view(), on.move: Spot) {
  var dragged: Point? = none

  fn move(columns: Int, rows: Int) {
    target = spot.moved(columns, rows) else return
    if is_enabled and target != spot { on.move(target) }
  }

  fn grab(event: PointerEvent) {
    if not is_enabled { return }
    event.stop_propagation()  // Otherwise the whole diagram would be dragged.
    @dragged = Point { x: 0.0, y: 0.0 }
  }

  fn drag(event: PointerEvent) {
    so_far = @dragged else return

    // The place's width on the screen tells how far the diagram is zoomed in.
    scale = place_width / max(event.width, 1.0)
    @dragged = Point { x: so_far.x + event.dx * scale, y: so_far.y + event.dy * scale }
  }

  fn let_go() {
    offset = @dragged.take() else return
    move(in_cells(offset.x / column_width), in_cells(offset.y / row_height))
  }

  <g
    transform="translate({@dragged?.x else 0.0} {@dragged?.y else 0.0})"
    on.pointerdown={grab(event)}
    on.pointermove={drag(event)}
    on.pointerup={let_go()}
    on.pointercancel={@dragged = none}
    on.keydown={
      (columns, rows) = step_for(event.key) else return
      event.prevent_default()
      event.stop_propagation()
      move(columns, rows)
    }
  >
    children()
  </g>
}

fn in_cells(distance: F64) -> Int { distance.round().to_int_clamped(-2_000, 2_000) }

table step_for(key: Str) -> (Int, Int)? {
  "ArrowLeft"  => (-1, 0)
  "ArrowRight" => (1, 0)
  "ArrowUp"    => (0, -1)
  "ArrowDown"  => (0, 1)
  else         => none
}
