import ../rules/missions { Mission }

test "the close-up is to scale, with the deck in the middle" {
  camera = Camera(Frame {}, 700.0, 604.0)
  expect camera.place(Readings { offset: -200, altitude: 300 }) == Point { x: 250.0, y: 350.0 }
}

test "the wider shots keep the barge and every booster in view" {
  mission = each(Mission.all)
  (shot, width) = (each(Shot.follow, Shot.whole_sky), each(360.0, 1200.0))
  attempt = Attempt(mission, mission.first_draft())
  for tick in 0..attempt.end() by 50 {
    camera = Camera(frame_for(shot, attempt, tick), width, 500.0)
    points = attempt.boosters.map(booster => camera.place(booster.flight.at(tick).readings))
    expect (points + [camera.deck]).all(point => 0.0 < point.x < width and 0.0 < point.y < 500.0)
  }
}
