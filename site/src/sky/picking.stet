// Which booster a click on the sky selects.
import ../rules/attempt { Booster }
import ./buoys { buoy_of }
import ./camera { Point }
import ./fleet { Scene }
import ./rocket

// A click that's on nothing still selects what's within this many pixels.
const pointer_reach = 26.0

// The number of the booster that a click at a point selects. Buoys are drawn over splashes.
pub fn booster_at(scene: Scene, point: Point) -> Int? {
  buoy_at(scene, point) else splash_at(scene, point) else booster_near(scene, point)
}

fn buoy_at(scene: Scene, point: Point) -> Int? {
  scene.attempt.boosters.first_where(
    it => it.is_down_at(scene.tick()) and point.distance_to(buoy_of(scene, it)) <= buoys.radius
  )?.number
}

// Where splashes overlap, it's the one whose middle is nearest.
fn splash_at(scene: Scene, point: Point) -> Int? {
  under = scene.attempt.boosters.filter_map(booster => {
    rings = try scene.rings_of(booster)
    if rings.contain(point) {
      some((point.distance_to(rings.middle), booster.number))
    } else {
      none
    }
  })

  under.min_by(it => it.0)?.1
}

// The booster whose body, wreck or buoy is nearest, if any is near. The buoys are tried again here
// because a near miss of one counts too, but mustn't take a click that's inside a splash.
fn booster_near(scene: Scene, point: Point) -> Int? {
  nearest = try scene.attempt.boosters.min_by(booster => gap_to(scene, booster, point))
  if gap_to(scene, nearest, point) <= pointer_reach { nearest.number } else { none }
}

fn gap_to(scene: Scene, booster: Booster, point: Point) -> F64 {
  pose = scene.pose_of(booster)
  is_down = booster.is_down_at(scene.tick())
  height = if is_down and not booster.flight.has_landed { 0.0 } else { rocket.height * pose.scale }
  gap = point.distance_to(Point {
    ..pose.feet,
    y: point.y.clamp(pose.feet.y - height, pose.feet.y),
  })

  if is_down { min(gap, point.distance_to(buoy_of(scene, booster))) } else { gap }
}
