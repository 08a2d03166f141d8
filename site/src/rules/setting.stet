// The parts of a card that can be explored, and the values that a map tries for each.
import ./cards { Aim, Card, Condition, Maneuver }

// Each setting's values are whole numbers. An aim's is its place in `Aim.all`.
pub type Setting = threshold | amount | aim

pub table Step | size: Int {
  one          | 1
  ten          | 10
  hundred      | 100
}

const steps_each_side = 10

pub table amount_label(maneuver: Maneuver) -> Str? {
  :coast   => none
  :lean    => "angle"
  :burn    => "throttle"
  :descend => "speed"
}

// It's none if this kind of card has no such setting.
pub fn Setting.label(self, maneuver: Maneuver) -> Str? {
  match self {
    :threshold => "threshold"
    :amount => amount_label(maneuver)
    :aim => if maneuver is :burn | :descend { "aim" } else { none }
  }
}

pub fn Setting.first_step(self, card: Card) -> Step {
  if self == :threshold and card.until.gauge.unit is "m" | "kg" { :ten } else { :one }
}

pub fn Setting.value_in(self, card: Card) -> Int {
  match self {
    :threshold => card.until.threshold
    :amount => card.amount
    :aim => Int(card.aim)
  }
}

pub fn Setting.allows(self, card: Card, value: Int) -> Bool {
  // A map leaves out no value that a card could have.
  claim every other: Card {
    if is_only_change(card, other, self, value) { result }
  }

  match self {
    :threshold => card.until.gauge.least <= value <= card.until.gauge.most
    :amount => card.maneuver.least <= value <= card.maneuver.most
    :aim => 0 <= value < Aim.all.size
  }
}

pub fn Setting.with_value(self, card: Card, value: Int) -> Card {
  require @allows(card, value)
  claim is_only_change(card, result, self, value)

  // So choosing the present value isn't an edit.
  claim (result == card) == (value == @value_in(card))

  match self {
    :threshold => Card { ..card, until: Condition { ..card.until, threshold: value } }
    :amount => Card { ..card, amount: value }
    :aim => Card { ..card, aim: Aim.all[value] }
  }
}

pub spec fn is_only_change(was: Card, now: Card, setting: Setting, value: Int) -> Bool {
  now.maneuver == was.maneuver
    and now.until.gauge == was.until.gauge
    and now.until.comparison == was.until.comparison
    and now.until.threshold == (if setting == :threshold { value } else { was.until.threshold })
    and now.amount == (if setting == :amount { value } else { was.amount })
    and Int(now.aim) == (if setting == :aim { value } else { Int(was.aim) })
}

// The values of a map's rows. An aim has all three, whatever the step.
pub fn Setting.values_around(self, card: Card, step: Step) -> List<Int> {
  spec stride = if self == :aim { 1 } else { step.size }
  claim every value in result { @allows(card, value) }
  claim every i in 1..result.size { result[i - 1] < result[i] }
  claim every value in result {
    any steps in -10..=10 { value == @value_in(card) + steps * stride }
  }

  claim every steps in -10..=10 {
    value = @value_in(card) + steps * stride
    if @allows(card, value) { result.has(value) }
  }

  size = if self == :aim { 1 } else { step.size }
  var values = List<Int>()
  for steps in -steps_each_side..=steps_each_side {
    value = @value_in(card) + steps * size
    if @allows(card, value) { values.push(value) }
  }

  values
}

// Writes a value with its unit, as in "1,200 m".
pub fn Setting.show(self, card: Card, value: Int) -> Text {
  match self {
    :threshold => card.until.gauge.show_whole(value)
    :amount => "{value}{card.maneuver.unit}"
    :aim => Aim.all[value].label
  }
}
