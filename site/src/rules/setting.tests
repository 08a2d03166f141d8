import ./cards { at_most, burn, coast, descend, fresh_card, fresh_condition, lean, touchdown }
import ./instruments { Gauge }

test "a map has ten steps to each side of the present value" {
  card = coast(at_most(:altitude, 1300))
  expect Setting.threshold.values_around(card, :ten) == List.filled_by(21, i => 1200 + 10 * i)
  expect Setting.threshold.values_around(card, :hundred) == List.filled_by(21, i => 300 + 100 * i)
}

test "values beyond the setting's range are left out, and not pulled in to its ends" {
  expect Setting.amount.values_around(burn(100, :barge, touchdown), :ten)
    == [30, 40, 50, 60, 70, 80, 90, 100]
  expect Setting.amount.values_around(lean(20, touchdown), :one) == List.filled_by(16, i => 10 + i)
  expect Setting.amount.values_around(lean(20, touchdown), :hundred) == [20]
  expect Setting.threshold.values_around(coast(at_most(:fall_speed, 15)), :hundred)
    == [-85, 15, 115, 215]
}

test "an aim has its three choices in their usual order, at any step" {
  card = descend(4, each(Aim.all), touchdown)
  values = Setting.aim.values_around(card, each(Step.all))
  expect values.map(value => Setting.aim.show(card, value))
    == ["straight up", "toward the barge", "against the drift"]
}

test "the step starts at 10 for meters and kilograms, and otherwise at 1" {
  coarse = Gauge.all.filter(it => Setting.threshold.first_step(coast(fresh_condition(it))) == :ten)
  expect coarse == [:altitude, :braking_room, :distance, :fuel]
  expect Setting.amount.first_step(descend(4, :barge, touchdown)) == :one
}

test "a card offers just the settings that it has" {
  offered = Maneuver.all.map(maneuver => Setting.all.filter_map(it => it.label(maneuver)).join(" "))
  expect offered
    == ["threshold", "threshold angle", "threshold throttle aim", "threshold speed aim"]
}

test "a value is written with its unit" {
  expect Setting.threshold.show(fresh_card(:coast), 1200) == "1,200 m"
  expect Setting.amount.show(fresh_card(:burn), 95) == "95%"
  expect Setting.amount.show(fresh_card(:descend), 4) == "4 m/s"
}
