// A wave moves by one node in a step, so the upper part of a long tunnel can't tell for a while
// which second stage the gates are in. A trunk follows that part once, from a block of knees. Each
// second stage then branches off it, and only follows the legs that its own waves have reached.
import ./block { Block }
import ./closing { Closing }
import ./course { Course, batch }
import ./model { Model }
import ./rows { Picks, bits_of }
import ./waves { Piece, Shafts, Waves }

pub type Trunk {
  // Its turbines stay at their knees. Its waves go on, but only where the gates can't yet be felt.
  pub readonly knees: Block,
  shafts_at_knees: Shafts = Shafts {},
  // For each batch so far, what a branch needs besides the waves that it has followed itself.
  edges: List<Piece> = [],
}

pub fn Trunk.new(course: Course) -> Trunk { Trunk { knees: Block.steady(course) } }

// Starts again from the knees of these closings, by following their first stages in `block`.
pub fn Trunk.reach_knees(
  edit self,
  model: Model,
  course: Course,
  stages: [Closing],
  edit block: Block,
) {
  block.reset(course, stages.size)
  _ = block.advance(model, course, model.plant.controller.delay_ticks)
  for lane, stage in stages {
    if not block.outcome(course, lane).left_curves { block.start_first_stage(lane, stage) }
  }

  var ends = stages.map(stage => stage.first_ticks).sorted(), tick = 0
  ends.dedup()
  for end in ends {
    if block.any_open() { _ = block.advance(model, course, end - tick) }
    tick = end

    var picks = Picks {}
    for lane, stage in stages {
      if stage.first_ticks == end { picks.add(lane, lane) }
    }

    @knees.copy_lanes(course, block, picks)
    for lane in bits_of(picks.lanes) { block.release(lane) }
  }

  @shafts_at_knees = @knees.waves.shafts
  @edges.clear()
}

// Counts the legs that a branch has to follow in a batch. The trunk records the rest.
fn own_legs(course: Course, batches_done: Int) -> Size {
  // A wave passes both nodes of a joint in one step.
  reached = course.node_scales.size - 1 - course.joints.size - (batches_done + 2) * batch
  shaft = course.shaft_joint()?.node else reached
  min(course.legs.partition_point(leg => leg.from > min(reached, shaft)) + 1, course.legs.size)
}

fn first_own_node(course: Course, batches_done: Int) -> Size {
  course.legs[own_legs(course, batches_done) - 1].from
}

// The nodes that a branch hasn't kept up to date by the start of a batch are those before this one.
fn first_kept_node(course: Course, batches_done: Int) -> Size {
  if batches_done == 0 {
    course.node_scales.size
  } else {
    first_own_node(course, batches_done - 1) + batch
  }
}

// Goes on as far as is of use to a branch of this many steps. No later branch may be shorter.
pub fn Trunk.grow(edit self, course: Course, steps: Int) {
  while (@edges.size + 1) * batch <= steps and first_own_node(course, @edges.size) > 0 {
    done = @edges.size
    @edges.push(@knees.waves.piece(first_own_node(course, done), first_kept_node(course, done)))
    unreached = course.node_scales.size - done * batch
    first_leg = course.legs.partition_point(leg => leg.from >= unreached)
    @knees.waves.follow_upper_legs(course, first_leg, own_legs(course, done))
  }
}

// Starts a branch at some of the knees. It takes the pressures that the trunk has recorded ahead of
// time, so its outcomes mean nothing until it has been given the whole pipe.
pub fn Trunk.start_branch(self, course: Course, picks: Picks, edit branch: Block) {
  branch.copy_all_but_pipe(@knees, @shafts_at_knees, picks)
  @feed(course, picks, 0, edit branch.waves)
}

// Readies a branch for its next batch. Once it's level with the trunk, it gets the whole pipe.
pub fn Trunk.feed(self, course: Course, picks: Picks, batches_done: Size, edit branch: Waves) {
  if @edges.get(batches_done) is some(edge) {
    branch.copy_piece(edge, picks)
    branch.skipped_legs = course.legs.size - own_legs(course, batches_done)
  } else {
    branch.copy_pipe(@knees.waves, first_kept_node(course, batches_done), picks)
    branch.skipped_legs = 0
  }
}
