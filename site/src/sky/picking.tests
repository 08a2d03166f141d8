import math { tau }
import ../rules/attempt { Attempt }
import ../rules/missions { Mission }
import ./camera { Camera, Shot, frame_for }
import ./endings { Rings }

fn scene_at(attempt: Attempt, tick: Size, width: F64) -> Scene {
  Scene {
    attempt,
    camera: Camera(frame_for(:follow, attempt, tick), width, 500.0),
    playhead: F64(tick),
  }
}

test "every booster can be picked by its buoy, and no two buoys overlap, even on a phone" {
  mission = each(Mission.all)
  attempt = Attempt(mission, mission.first_draft())
  scene = scene_at(attempt, attempt.end(), each(320.0, 530.0, 1100.0))
  for booster in attempt.boosters {
    buoy = buoy_of(scene, booster)
    expect booster_at(scene, buoy) == booster.number
    expect attempt.boosters.count(other => buoy_of(scene, other).distance_to(buoy) < 22.0) == 1
  }
}

test "a booster in the air is picked by its body, and has no buoy yet" {
  attempt = Attempt(:first_light, Mission.first_light.first_draft())
  scene = scene_at(attempt, 140, 800.0)
  booster = attempt.booster(9)
  expect booster_at(scene, scene.pose_of(booster).feet) == 9
  expect booster_at(scene, buoy_of(scene, booster)) is none
}

type Width = Int where 320 <= it <= 4000
type Height = Int where 200 <= it <= 2200
type Age = Int where 0 <= it <= 60

data Setup { mission: Mission, shot: Shot, width: Width, height: Height, age: Age }

// The moment is `age` ticks after the first booster came down.
fn Setup.scene(self, attempt: Attempt) -> Scene {
  tick = (attempt.boosters.map(it => it.flight.end()).min() else 0) + @age
  camera = Camera(frame_for(@shot, attempt, tick), F64(@width), F64(@height))
  Scene { attempt, camera, playhead: F64(tick) }
}

// A point that's this share of the way from the middle to the outer ring, at an hour of the clock.
fn point_in(rings: Rings, share: F64, hour: Int) -> Point {
  (reach, angle) = (share * rings.radii[1], tau * F64(hour) / 12.0)
  Point { x: rings.middle.x + reach * angle.cos(), y: rings.middle.y + 0.2 * reach * angle.sin() }
}

test "a point in a splash opens it, unless it's on a buoy or in a nearer splash" (setup: Setup) {
  set_time_limit(120s)
  attempt = Attempt(setup.mission, setup.mission.first_draft())
  scene = setup.scene(attempt)
  for booster in attempt.boosters {
    rings = scene.rings_of(booster) else continue
    for (share, hour) in [(0.0, 0), (0.6, 1), (1.0, 0), (1.0, 3), (1.0, 6), (1.0, 8), (1.0, 9)] {
      point = point_in(rings, share, hour)
      opened = attempt.booster(booster_at(scene, point) else panic("a splash opened nothing"))
      if point.distance_to(buoy_of(scene, opened)) <= 11.0 { continue }
      other = scene.rings_of(opened) else panic("a splash opened a booster that has none")
      expect point.distance_to(other.middle) <= point.distance_to(rings.middle)
    }
  }
}

test "no splash takes a click from a buoy, a wreck or a booster" (setup: Setup) {
  set_time_limit(120s)
  attempt = Attempt(setup.mission, setup.mission.first_draft())
  scene = setup.scene(attempt)
  for booster in attempt.boosters {
    feet = scene.pose_of(booster).feet
    opened = attempt.booster(booster_at(scene, feet) else panic("a booster opened nothing"))
    expect gap_to(scene, opened, feet) == 0.0
    if not booster.is_down_at(scene.tick()) { continue }
    buoy = buoy_of(scene, booster)
    expect booster_at(scene, Point { ..buoy, y: buoy.y - 10.0 }) == booster.number
  }
}
