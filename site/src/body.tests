import random

const soaked = part_count * open_space

fn holding(water: Int) -> Body { Body { ..Body.sponge(:medium, Vector {}), water } }

// Runs a tick in which the nodes in `pinned` can't move.
fn run_tick(edit body: Body, grip: Grip, pinned: [Int] = []) {
  body.reshape(grip, 0.0)
  for _ in 0..steps_per_tick {
    body.calm()
    body.fall()
    body.spring_back()
    for node in pinned { body.nodes[node].at = body.nodes[node].was }
  }
}

fn total_space(sponge: Body) -> Int {
  var total = 0
  for part in 0..part_count { total += sponge.space(part) }

  total
}

fn space_after(grip: Grip) -> Int {
  var sponge = holding(0)
  for _ in 0..90 { run_tick(edit sponge, grip) }

  total_space(sponge)
}

test "a squeeze closes most of the pores, and a wring nearly all" {
  expect space_after(:loose) == soaked
  expect soaked / 5 < space_after(:squeeze) < soaked * 2 / 5
  expect space_after(:wring) < soaked / 10
}

fn ticks_to_recover(water: Int) -> Int {
  var sponge = holding(water), ticks = 0
  for _ in 0..60 { run_tick(edit sponge, :squeeze) }
  while total_space(sponge) < soaked {
    run_tick(edit sponge, :loose)
    ticks += 1
  }

  ticks
}

test "a dry sponge springs back at once, and a wet one slowly" {
  expect ticks_to_recover(0) < 15
  expect ticks_to_recover(soaked / 2) > 40
}

// How far the free end hangs when the other is clamped.
fn droop(water: Int) -> F64 {
  var sponge = holding(water)
  for _ in 0..240 { run_tick(edit sponge, :loose, pinned: [0, 6, 12, 18]) }

  sponge.nodes[5].at.y - sponge.nodes[0].at.y
}

test "a wet sponge sags more than a dry one" {
  expect droop(soaked) > 3.0 * droop(0) and droop(0) > 0.0
}

test "however it's been crumpled, a sponge that's left alone takes its own shape again" (
  seed: u64,
) {
  var sponge = holding(each(0, soaked / 2, soaked)), dice = random.new(seed)
  for edit node in sponge.nodes {
    at = xy(dice.float(), dice.float()) * 100.0
    node = Node { at, was: at }
  }

  for _ in 0..120 { run_tick(edit sponge, :loose) }
  fresh = holding(0)
  for i, a in sponge.nodes {
    for j, b in sponge.nodes {
      expect a.at.distance(b.at).is_near(fresh.nodes[i].at.distance(fresh.nodes[j].at), 1.0)
    }
  }

  expect total_space(sponge) == soaked
}

test "however it's been crumpled, a sack takes its own shape again, full or flat" (seed: u64) {
  var fresh = Body { ..Body.sack(0, Vector {}), salt: each(0, full_sack / 3, full_sack) }
  fresh.reshape(:loose, 0.0)
  var crumpled = copy fresh, dice = random.new(seed)
  for edit node in crumpled.nodes {
    at = xy(dice.float(), dice.float()) * 100.0
    node = Node { at, was: at }
  }

  for _ in 0..120 { run_tick(edit crumpled, :loose) }
  for i, a in crumpled.nodes {
    for j, b in crumpled.nodes {
      expect a.at.distance(b.at).is_near(fresh.rest[i].distance(fresh.rest[j]), 1.0)
    }
  }
}

test "each edge of the rim belongs to the part that's listed for it" {
  side = each(0..16)
  (a, b, c, d) = nodes_of(rim_parts[side])
  expect [a, b, c, d].has(rim[side]) and [a, b, c, d].has(rim[(side + 1) % 16])
}
