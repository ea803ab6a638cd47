// README.md's rules, written plainly, to judge orders and replays by. It measures with floats, and
// takes only sight from the real code.
import ./body { Body, Stance }
import ./geometry { Point }
import ./orders { Fault, Order }
import ./piece { BySide, Side }
import ./replay { Frame, Friend, Snowball }
import ./report { Entry, Watcher }
import ./sight { Scene }
import ./tabletop { Tabletop }

fn length(a: Point, b: Point) -> F64 { F64((a.x - b.x).pow(2) + (a.y - b.y).pow(2)).sqrt() }

fn taped(a: Point, b: Point) -> Int { length(a, b).ceil().to_int() else panic("it's finite") }

fn turn_of(a: Point, b: Point, c: Point) -> Int {
  ((b.x - a.x) * (c.y - a.y) - (b.y - a.y) * (c.x - a.x))
}

fn gap_to_line(at: Point, from: Point, to: Point) -> F64 {
  ahead = (at.x - from.x) * (to.x - from.x) + (at.y - from.y) * (to.y - from.y)
  behind = (at.x - to.x) * (from.x - to.x) + (at.y - to.y) * (from.y - to.y)
  if ahead <= 0 or behind <= 0 { return min(length(at, from), length(at, to)) }
  F64(turn_of(from, to, at).abs()) / length(from, to)
}

fn gap_to_walls(a: Point, b: Point, tabletop: Tabletop) -> F64 {
  var least = F64.infinity()
  for wall in tabletop.obstacles.filter(obstacle => obstacle.kind is :wall) {
    (c, d) = (wall.from, wall.to)
    if turn_of(a, b, c) * turn_of(a, b, d) < 0 and turn_of(c, d, a) * turn_of(c, d, b) < 0 {
      return 0.0
    }

    for gap in [
      gap_to_line(a, c, d),
      gap_to_line(b, c, d),
      gap_to_line(c, a, b),
      gap_to_line(d, a, b),
    ] {
      least = min(least, gap)
    }
  }

  least
}

fn radius_of(body: Body) -> Int {
  var widest = 0
  for shape in [body.figure.standing, body.figure.crouching] {
    for cylinder in shape.cylinders { widest = max(widest, cylinder.radius) }
  }

  widest
}

fn is_on_table(at: Point, radius: Int, tabletop: Tabletop) -> Bool {
  [at.x, at.y, tabletop.width - at.x, tabletop.depth - at.y].all(room => room >= radius)
}

// What the orders have a figure do at one step. `end` is the stance that this order ends in.
pub data Beat { end: Stance, is_walking: Bool }

// Expects that the orders were refused for a true reason, or else had no fault. Returns a beat for
// each step. Rounding moves a place by under 1.5 mm, so a nearer miss can go either way.
pub fn judge_orders(
  body: Body,
  orders: [Order],
  tabletop: Tabletop,
  refusal: Fault?,
) -> List<Beat> {
  var stance = body.stance, walked = 0, beats = List<Beat>(), stays_on = true, gap = F64.infinity()
  radius = radius_of(body)
  for order in orders {
    var steps = 1
    from = stance.at
    match order {
      :move(to) => {
        pace = if stance.pose is :standing { 24 } else { 48 }
        steps = max((taped(from, to) * pace).ceil_div(body.figure.allowance), 1)
        walked += taped(from, to)
        stays_on = stays_on and is_on_table(to, radius, tabletop)
        gap = min(gap, gap_to_walls(from, to, tabletop))
        stance.at = to
      }
      :pause(count) => steps = count
      :watch(bearing) => stance.watch = bearing
      :pose(pose) => stance.pose = pose
    }

    beats.grow_by(steps, Beat { end: stance, is_walking: stance.at != from })
  }

  match refusal {
    some(:too_far) => expect walked > body.figure.allowance
    some(:too_slow) => expect beats.size > 60
    some(:off_the_table) => expect not stays_on
    some(:into_a_wall) => expect gap < F64(radius) + 1.5
    none => expect walked <= body.figure.allowance
      and beats.size <= 60
      and stays_on
      and gap > F64(radius) - 1.5
  }

  beats
}

// A figure, as followed from frame to frame and from turn to turn. `goal` is where its orders end,
// unless it has been held up, and `beats` is what's left of them. `seen_by` is who really saw it,
// and `seemed_seen_by` who would have, with just the enemies that its side could see.
pub data Followed {
  side: Side,
  number: Size,
  body: Body,
  goal: Stance? = none,
  beats: List<Beat> = [],
  is_moving: Bool = false,
  hits: Int = 0,
  aim: Int = 0,
  packing: Int = 0,
  steps_blocked: Size = 0,
  seen_by: List<Watcher> = [],
  seemed_seen_by: List<Watcher> = [],
}

// What a rehearsal should report of the figure, if it has been followed since that began.
pub fn Followed.entry(self) -> Entry {
  Entry {
    piece: @number,
    end: @body.stance,
    hits: @hits,
    steps_blocked: @steps_blocked,
    steps_undone: @beats.size,
    seen_by: @seen_by.sorted_by(watcher => watcher.piece),
  }
}

// What a replay should report of it.
pub fn Followed.replay_entry(self) -> Entry {
  Entry { ..@entry(), seen_by: @seemed_seen_by.sorted_by(watcher => watcher.piece) }
}

pub fn Followed.begin_turn(edit self) { (@steps_blocked, @seen_by, @seemed_seen_by) = (0, [], []) }

fn note_watcher(edit seen_by: List<Watcher>, piece: Size, step: Int, exposed: Int) {
  if edit seen_by.first_where(watcher => watcher.piece == piece) is some(watcher) {
    watcher.steps += 1
    if exposed > watcher.most_exposed { watcher.most_exposed = exposed }
  } else {
    seen_by.push(Watcher { piece, first_step: step, steps: 1, most_exposed: exposed })
  }
}

fn Followed.shown_in(self, frames: BySide<Frame>) -> Friend {
  frames.of(@side).friends.first_where(friend => friend.piece == @number)
    else panic("a figure in play is in its side's frame")
}

// Follows the figures through one step, and expects both sides' frames to agree with the rules.
// Returns those that it puts out.
pub fn judge_step(
  edit figures: List<Followed>,
  frames: BySide<Frame>,
  tabletop: Tabletop,
) -> List<Followed> {
  expect frames.south.friends.size + frames.north.friends.size == figures.size
  judge_moves(edit figures, frames, tabletop)

  scene = Scene(tabletop.obstacles, figures.map(each => each.body))
  for side in Side.all {
    note_seeming_watchers(edit figures, side, scene, frames.south.step)
  }

  var thrown = BySide { south: List<Snowball>(), north: List<Snowball>() }
  for index, one in copy figures {
    seen = figures.filter(
      other => other.side != one.side and scene.glimpse(one.body, other.body) is not none
    )
    expect one.shown_in(frames).sees == seen.map(other => other.number)
    for edit other in figures {
      if other.side != one.side and seen.any(each => each.number == other.number) {
        note_watcher(
          edit other.seen_by,
          one.number,
          frames.south.step,
          scene.exposure(one.body, other.body),
        )
      }
    }

    if take_aim(edit figures[index], seen, scene) is some(snowball) {
      thrown.of(one.side).push(snowball)
    }
  }

  expect frames.south.thrown == thrown.south and frames.north.thrown == thrown.north
  for edit one in figures {
    one.hits += thrown.of(one.side.opponent())
      .count(each => each.is_hit and each.target == one.number)
    expect one.shown_in(frames).hits == one.hits
  }

  out = figures.filter(one => one.hits >= 3)
  figures.retain(one => one.hits < 3)
  out
}

fn note_seeming_watchers(edit figures: List<Followed>, side: Side, scene: Scene, step: Int) {
  ours = figures.filter(one => one.side == side)
  in_sight = figures.filter(
    other => other.side != side and ours.any(one => scene.glimpse(one.body, other.body) is not none)
  )

  known = Scene(scene.obstacles, (ours + in_sight).map(each => each.body))
  for edit one in figures {
    for enemy in in_sight {
      if one.side == side and known.glimpse(enemy.body, one.body) is not none {
        note_watcher(
          edit one.seemed_seen_by,
          enemy.number,
          step,
          known.exposure(enemy.body, one.body),
        )
      }
    }
  }
}

fn judge_moves(edit figures: List<Followed>, frames: BySide<Frame>, tabletop: Tabletop) {
  before = figures.map(each => each.body)
  for edit one in figures {
    friend = one.shown_in(frames)
    (from, to) = (one.body.stance.at, friend.stance.at)
    expect length(from, to) < stride(one.body)
    expect is_on_table(to, radius_of(one.body), tabletop)
    expect gap_to_walls(from, to, tabletop) > F64(radius_of(one.body))
    if friend.is_blocked {
      expect friend.stance == one.body.stance
      expect before.any(
        other => other != one.body
          and gap_between(one.body, other) < stride(one.body) + stride(other)
      )
      one.goal = none
      one.steps_blocked += 1
    }

    beat = if friend.is_blocked or one.beats.is_empty() {
      Beat { end: one.body.stance, is_walking: false }
    } else {
      one.beats.remove(0)
    }

    expect friend.stance == if beat.is_walking { Stance { ..beat.end, at: to } } else { beat.end }
    one.is_moving = beat.is_walking
    one.body.stance = friend.stance
  }

  for index, one in figures {
    expect figures[..index].all(other => gap_between(one.body, other.body) > 0.0)
  }
}

// The most that one step can cover, with its rounding.
fn stride(body: Body) -> F64 { F64(body.figure.allowance) / 24.0 + 1.5 }

fn gap_between(one: Body, other: Body) -> F64 {
  length(one.stance.at, other.stance.at) - F64(radius_of(one) + radius_of(other))
}

fn take_aim(edit one: Followed, seen: [Followed], scene: Scene) -> Snowball? {
  if one.packing > 0 {
    one.packing -= 1
    return none
  }

  (at, range) = (one.body.stance.at, one.body.figure.range)
  targets = seen.filter(other => taped(at, other.body.stance.at) <= range)
  one.aim = if targets.is_empty() { 0 } else if one.is_moving { one.aim + 1 } else { one.aim + 2 }
  if one.aim < 8 { return none }

  one.aim = 0
  one.packing = 15
  choices = targets.map(other => {
    distance = taped(at, other.body.stance.at)
    (100 * distance > range * scene.exposure(one.body, other.body), distance, other.number)
  })

  (misses, _, target) = choices.sorted()[0]
  Snowball { by: one.number, target, is_hit: not misses }
}
