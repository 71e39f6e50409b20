// How the bin that stands follows the one that's asked for, with the grain still in it. Each tick
// builds the first of these steps that it can:
//
//   The step                       When                                  What waits
//   all of it, straight on         there's room for that step            nothing
//   all of it, by a roomier way    there's room in the finished bin      nothing
//   the cone and the roughness     there's room for that step            the walls
//   the same, with no wider cone   there's room for that step            the cone's growth too
//   the roughness                  always                                the cone's move too
part of mill

// How far a wall or the cone can move in a tick.
const building_speed: F32 = 0.8

// Walls won't close in on grain that would fill more than this percentage of the bin.
const tightest_fit = 88

// ## Room

// A design, with the cells that it makes into wall, and how many grains would fill the rest.
type Plan { design: Design, blueprint: List<Bool>, room: Size }
  claim @blueprint == fitter.blueprint(@design) and @room == room_within(@blueprint)

fn Plan.new(design: Design) -> Plan {
  blueprint = fitter.blueprint(design)
  room = room_within(blueprint)
  Plan { design, blueprint, room }
}

fn room_within(blueprint: [Bool]) -> Size { blueprint.count(is_wall => not is_wall) }

fn fills_at_most(percent: Int, grains: Int, room: Size) -> Bool { 100 * grains <= percent * room }

// ## Choosing a step, and building it

// `plan` is none if nothing is to be built. `is_cramped` says that something has to wait.
data Step { plan: Plan?, is_cramped: Bool = false }

fn Mill.rebuild_toward(edit self, goal: Design) {
  claim identical(@cart, old @cart) and @crops == old @crops and @waiting == old @waiting
  claim have_same_grain(old @bin, @bin) and @still_ticks == old @still_ticks
  claim @design.roughness == goal.roughness or identical(@design.roughness, goal.roughness)
  claim if old @design == goal { @sacked_when_built == old @sacked_when_built }
  claim if 100 * old @bin.grain_count() <= 88 * room_within(fitter.blueprint(goal)) {
    not @is_cramped
  }

  step = @next_step(goal)
  @is_cramped = step.is_cramped
  plan = step.plan else return
  if not fitter.fit(edit @bin, plan.blueprint) {
    panic("a bin has no sealed pockets, and this has room")
  }

  (@design, @room, @sacked_when_built) = (plan.design, plan.room, @bin.sacked.size)
  @flow.follow(@bin, plan.design)
}

fn Mill.next_step(self, goal: Design) -> Step {
  if @design == goal { return Step { plan: none } }
  straight_on = step_toward(@design, goal)
  plan = @plan_if_room(straight_on)
  if plan is not none { return Step { plan } }

  // This way is never much tighter than its two ends, so its steps need no test of their own.
  if fills_at_most(tightest_fit, @bin.grain_count(), Plan(goal).room) {
    return Step { plan: Plan(roomier_step_toward(@design, goal)) }
  }

  Step { plan: @plan_part_of(straight_on), is_cramped: true }
}

// As much of a step as can be built, when there's no room for the whole of it.
fn Mill.plan_part_of(self, whole: Design) -> Plan? {
  walls_wait = whole.with_shape(@design.half_widths, whole.cone)
  growth_waits = whole.with_shape(@design.half_widths, narrowed(whole.cone, @design.fitted_cone()))
  for next in [walls_wait, growth_waits] {
    if next == @design { return none }
    if next == whole { continue }
    plan = @plan_if_room(next)
    if plan is not none { return plan }
  }

  // The roughness takes no room.
  if whole.roughness == @design.roughness { return none }
  var move_waits = copy @design
  move_waits.roughness = whole.roughness
  Plan(move_waits)
}

// A step that takes room away has to leave some to spare. Any other only has to hold the grain.
fn Mill.plan_if_room(self, next: Design) -> Plan? {
  plan = Plan(next)

  // A cone covers a few cells more or fewer as it moves, so by itself it's judged by its width.
  // That wavers by rounding as it's dragged along a wall, which doesn't count either.
  takes_room = if next.half_widths == @design.half_widths {
    next.fitted_cone().radius > @design.fitted_cone().radius + 0.001
  } else {
    plan.room < @room
  }

  limit = if takes_room { tightest_fit } else { 100 }
  if fills_at_most(limit, @bin.grain_count(), plan.room) { plan } else { none }
}

// ## The two ways from one design to another

// Every part moves toward the goal at once, and the roughness gets there.
fn step_toward(from: Design, goal: Design) -> Design {
  half_widths = List.filled_by(
    knot_count,
    knot => approach(from.half_widths[knot], goal.half_widths[knot], building_speed),
  )

  base = vec2(
    approach(from.cone.base.x, goal.cone.base.x, building_speed),
    approach(from.cone.base.y, goal.cone.base.y, building_speed),
  )

  radius = approach(from.cone.radius, goal.cone.radius, building_speed / 2)
  goal.with_shape(half_widths, Cone { base, radius })
}

// Walls move out and the cone shrinks, before anything closes in, grows or moves. Until then it
// loses no room. From then on it has as much as the goal, but for the few cells more that a cone
// may cover in another place.
fn roomier_step_toward(from: Design, goal: Design) -> Design {
  // A cone that the walls squeeze would swell as they moved out, and take up the room that they
  // made. So each end is cut down to its fitted cone.
  start = from.with_shape(from.half_widths, from.fitted_cone())
  end = goal.with_shape(goal.half_widths, goal.fitted_cone())
  roomiest = end.with_shape(
    List.filled_by(knot_count, knot => max(start.half_widths[knot], end.half_widths[knot])),
    narrowed(start.cone, end.cone),
  )

  has_made_room = start.half_widths == roomiest.half_widths and start.cone == roomiest.cone
  step_toward(start, if has_made_room { end } else { roomiest })
}

// The cone where it stands, but no wider than the other.
fn narrowed(cone: Cone, other: Cone) -> Cone {
  Cone { ..cone, radius: min(cone.radius, other.radius) }
}
