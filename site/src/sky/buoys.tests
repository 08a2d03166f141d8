import ../rules/attempt { Attempt }
import ../rules/missions { Mission }
import ./camera { Camera, frame_for }

fn scene_at(attempt: Attempt, tick: Size, width: F64) -> Scene {
  Scene {
    attempt,
    camera: Camera(frame_for(:follow, attempt, tick), width, 500.0),
    playhead: F64(tick),
  }
}

test "every booster can be picked by its buoy, and no two buoys overlap, even on a phone" {
  mission = each(Mission.all)
  attempt = Attempt(mission, mission.first_draft())
  scene = scene_at(attempt, attempt.end(), each(320.0, 530.0, 1100.0))
  for booster in attempt.boosters {
    buoy = buoy_of(scene, booster)
    expect booster_at(scene, buoy) == booster.number
    expect attempt.boosters.count(other => buoy_of(scene, other).distance_to(buoy) < 22.0) == 1
  }
}

test "a booster in the air is picked by its body, and has no buoy yet" {
  attempt = Attempt(:first_light, Mission.first_light.first_draft())
  scene = scene_at(attempt, 140, 800.0)
  booster = attempt.booster(9)
  expect booster_at(scene, scene.pose_of(booster).feet) == 9
  expect booster_at(scene, buoy_of(scene, booster)) is none
}
