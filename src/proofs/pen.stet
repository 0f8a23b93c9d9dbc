part of pen

spec fn exact(point: Point) -> drawing.Point {
  drawing.Point { x: point[0].units(), y: point[1].units() }
}

spec fn Pen.point_meant(self, letter: Letter, operands: Operands, x_slot: Int) -> drawing.Point {
  require 0 <= x_slot <= endpoint

  drawing.Point { x: @meaning(letter, operands, x_slot), y: @meaning(letter, operands, x_slot + 1) }
}

spec fn Pen.stroke_meant(self, letter: Letter, operands: Operands) -> drawing.Stroke {
  first = @point_meant(letter, operands, first_control)
  last = @point_meant(letter, operands, last_control)
  end = @point_meant(letter, operands, endpoint)
  match command.long_form(letter.verb) {
    :move => :move(end)
    :cubic => :cubic(first, last, end)
    :quadratic => :quadratic(last, end)
    :arc => :arc(range_list(0, 5).map(index => operands.value(:arc, index)), end)
    :close => :close
    else => :line(end)
  }
}

// Whether both forms of the move have this point.
spec fn Pen.has_traced(self, move: Move, x_slot: Int, point: drawing.Point) -> Bool {
  require 0 <= x_slot <= endpoint

  move.absolute.slots[x_slot].units() == point.x
    and move.absolute.slots[x_slot + 1].units() == point.y
    and move.relative.slots[x_slot].units() == point.x - @position[0].units()
    and move.relative.slots[x_slot + 1].units() == point.y - @position[1].units()
}

proof fn cubic_forms_agree(pen: Pen, letter: Letter, operands: Operands, move: Move) {
  require letter.verb is :cubic | :smooth_cubic, not move.is_still
  require move.verb is :cubic
    or (move.verb is :smooth_cubic and pen.is_implied(:cubic, first_control, move))
  require pen.has_traced(move, first_control, pen.point_meant(letter, operands, first_control))
  require pen.has_traced(move, last_control, pen.point_meant(letter, operands, last_control))
  require pen.has_traced(move, endpoint, pen.point_meant(letter, operands, endpoint))
  claim every form: Letter {
    every slot in 0..command.slot_count {
      if move.offers(form) {
        pen.meaning(letter, operands, slot) == pen.meaning(form, move.operands(form), slot)
      }
    }
  }
}

proof fn means_its_stroke(pen: Pen, so_far: Drawing, letter: Letter, operands: Operands) {
  require pen.is_at(so_far)
  claim so_far.stroke_for(letter.with_operands(operands)) == pen.stroke_meant(letter, operands)

  cases letter.verb
}

proof fn same_stroke(pen: Pen, a: Letter, of_a: Operands, b: Letter, of_b: Operands) {
  require pen.draws_same(a, of_a, b, of_b)
  claim pen.stroke_meant(a, of_a) == pen.stroke_meant(b, of_b)
}

// What `trace` claims of a command that it refuses, in the terms of a drawing.
pub proof fn refuses_as_drawn(pen: Pen, so_far: Drawing, letter: Letter, operands: Operands) {
  require pen.is_at(so_far)
  claim pen.stays_in_range(letter, operands)
    == (so_far.then(:command(letter.with_operands(operands))) is not none)

  means_its_stroke(pen, so_far, letter, operands)
}

// The same, of a command that it accepts.
pub proof fn moves_as_drawn(
  pen: Pen,
  so_far: Drawing,
  letter: Letter,
  operands: Operands,
  move: Move,
  after: Pen,
) {
  require pen.is_at(so_far), pen.stays_in_range(letter, operands)
  require pen.leads_to(letter, operands, after)
  require every form: Letter {
    if move.offers(form) { pen.draws_same(letter, operands, form, move.operands(form)) }
  }

  claim so_far.then(:command(letter.with_operands(operands))) is some(next)
    and after.is_at(next)
    and move.draws(so_far, next)

  refuses_as_drawn(pen, so_far, letter, operands)
  means_its_stroke(pen, so_far, letter, operands)
  prove every form: Letter {
    if move.offers(form) {
      so_far.stroke_for(form.with_operands(move.operands(form)))
        == pen.stroke_meant(letter, operands)
    }
  } by {
    same_stroke(pen, letter, operands, form, move.operands(form))
  }
}
