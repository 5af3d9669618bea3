// The pieces that the Arrange tool is holding. The stored figure doesn't change until they land.
import widgets/toasts
import ./figure { Figure }
import ./grid { Strut }
import ./hold { Hold, Move }
import ./landing { Refusal }
import ./paper { Vector, position }
import ./picking { beam_at }
import ./pose { Pose }
import ./studio
import ./wording { excuse }

var hold: Hold? = none

pub live is_holding = @hold is not none
pub live has_moved = @hold?.has_moved == true
pub live is_out_of_place = @pose != Pose {}

// The held beams are drawn from these two, so that a step of a drag changes only the offset.
pub live shape = @picked.map(beams => @facing.figure(beams) else panic("the sheet is symmetric"))
pub live offset = position(@pose.shift)

pub live middle = @hold.map(held => position(held.pose.point(held.pivot)))

live picked = @hold?.picked
live pose = @hold?.pose else Pose {}
live facing = Pose { is_mirrored: @pose.is_mirrored, turns: @pose.turns }

live landing: Figure? = if @hold is some(held) {
  some(held.landed()) catch _ { none }
} else {
  none
}

pub live is_refused = @is_holding and @landing is none

// The figure as it would be if the pieces were put down now, or without them if they can't be.
pub live preview = @landing else (@hold?.resting else studio.figure)

pub fn tap(at: Vector) {
  if @has_moved {
    if is_bare(at) { put_down() }
  } else if strut_at(at) is some(strut) {
    @hold = if @hold is some(held) { held.toggled(strut) } else { Hold.of(studio.figure, strut) }
  } else {
    put_down()
  }
}

fn strut_at(at: Vector) -> Strut? { beam_at(studio.figure, at).first() }

fn is_bare(at: Vector) -> Bool {
  beam_at(@preview, at).is_empty() and @shape.map(held => beam_at(held, at - @offset)) == []
}

// A drag that starts on a beam needs no tap before it.
pub fn grab(at: Vector) {
  if not @is_holding { @hold = Hold.of(studio.figure, strut_at(at) else return) }
}

pub fn move(next: Move) {
  if edit @hold is some(held) { held.move(next) }
}

// Pieces that can't land stay held.
pub fn put_down() {
  held = @hold else return
  studio.change_to(held.landed() catch refusal { return explain(refusal) })
  let_go()
}

// For something else that can't wait. Pieces that can't land are let go.
pub fn finish() {
  put_down()
  let_go()
}

pub fn put_down_a_copy() {
  held = @hold else return
  duplicate = held.copied() catch refusal { return explain(refusal) }
  studio.change_to(duplicate.figure)
  @hold = duplicate
}

pub fn pick_all() {
  put_down()
  if not @is_holding { @hold = Hold.of_all(studio.figure) }
}

pub fn remove() {
  held = @hold else return
  studio.change_to(held.resting)
  let_go()
}

pub fn let_go() { @hold = none }

fn explain(refusal: Refusal) { toasts.show(excuse(refusal)) }
