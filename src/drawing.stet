// What a text draws, in exact absolute points. Only claims use this.

part proofs/drawing

import ./notation { Command, Item, Reader }
import ./numeral

// In units of the 40th place.
pub spec data Point { x: Int = 0, y: Int = 0 }

// A curve has all its control points, including one that a shorthand implies.
pub spec type Stroke =
  | move(Point)
  | line(Point)
  | cubic(Point, Point, Point)
  | quadratic(Point, Point)
  | arc(List<Int>, Point)  // the radii, the rotation and the flags, and then the endpoint
  | close
  | end_of_path

pub spec data Drawing { strokes: List<Stroke> = [], pen: Point = Point {}, start: Point = Point {} }

// The strokes of a whole text, or none if it's malformed or past a limit.
pub spec fn of(text: [u8]) -> List<Stroke>? { (try so_far(text + ['\n'])).strokes }

// The same for the start of a text, leaving out a command that may not be finished.
pub spec fn so_far(text: [u8]) -> Drawing? { draw((try Reader {}.read(text)).items) }

pub spec fn draw(items: [Item]) -> Drawing? {
  last = items.last() else return Drawing {}
  (try draw(items[..items.size - 1])).then(last)
}

pub spec fn Drawing.then(self, item: Item) -> Drawing? {
  match item {
    :command(command) => @add(@stroke_for(command))
    :end_of_path => @add(:end_of_path)
  }
}

pub spec fn Drawing.add(self, stroke: Stroke) -> Drawing? {
  if not stroke.is_in_range() { return none }

  strokes = @strokes + [stroke]
  match stroke {
    :move(end) => Drawing { strokes, pen: end, start: end }
    :line(end) | :cubic(_, _, end) | :quadratic(_, end) | :arc(_, end) => Drawing {
      strokes,
      pen: end,
      start: @start,
    }
    :close => Drawing { strokes, pen: @start, start: @start }
    :end_of_path => Drawing { strokes }
  }
}

pub spec fn Drawing.stroke_for(self, command: Command) -> Stroke {
  origin = if command.letter.is_relative { @pen } else { Point {} }
  first = command.values.first() else 0
  match command.letter.verb {
    :move => :move(origin.plus(command, 0))
    :line => :line(origin.plus(command, 0))
    :horizontal => :line(Point { x: origin.x + first, y: @pen.y })
    :vertical => :line(Point { x: @pen.x, y: origin.y + first })
    :cubic => :cubic(origin.plus(command, 0), origin.plus(command, 2), origin.plus(command, 4))
    :smooth_cubic => :cubic(@implied_by_cubic(), origin.plus(command, 0), origin.plus(command, 2))
    :quadratic => :quadratic(origin.plus(command, 0), origin.plus(command, 2))
    :smooth_quadratic => :quadratic(@implied_by_quadratic(), origin.plus(command, 0))
    :arc => :arc(command.values.first_items(5), origin.plus(command, 5))
    :close => :close
  }
}

// Adds the pair of operands at `index`. A reader never finds a command with too few.
spec fn Point.plus(self, command: Command, index: Int) -> Point {
  Point {
    x: @x + (command.values.get(index) else 0),
    y: @y + (command.values.get(index + 1) else 0),
  }
}

spec fn Drawing.implied_by_cubic(self) -> Point {
  if @strokes.last() is some(:cubic(_, control, _)) { @mirror(control) } else { @pen }
}

spec fn Drawing.implied_by_quadratic(self) -> Point {
  if @strokes.last() is some(:quadratic(control, _)) { @mirror(control) } else { @pen }
}

spec fn Drawing.mirror(self, point: Point) -> Point {
  Point { x: 2 * @pen.x - point.x, y: 2 * @pen.y - point.y }
}

pub spec fn Stroke.is_in_range(self) -> Bool {
  match self {
    :move(end) | :line(end) | :arc(_, end) => end.is_in_range()
    :cubic(first, last, end) => first.is_in_range() and last.is_in_range() and end.is_in_range()
    :quadratic(control, end) => control.is_in_range() and end.is_in_range()
    :close | :end_of_path => true
  }
}

spec fn Point.is_in_range(self) -> Bool {
  limit = 10_000_000_000 * numeral.one()
  -limit <= @x < limit and -limit <= @y < limit
}
