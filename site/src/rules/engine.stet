// The engine and its tank. A booster's thrust comes only from the fuel that `run` says it burned.
import ./tenths { Tenths }

pub type Throttle = Int where 0 <= it <= 100

// Fuel is counted in tenths of a kilogram, as its gauge is. A name that ends in `_kg` holds
// whole kilograms instead.
pub type Fuel = Tenths where it >= 0
pub type Restarts = Int where it >= 0

// The engine can't be kept alight on less than this.
pub const least_throttle = 25

// Each percent of throttle burns this much in a tick, so full throttle takes 300 kg a second.
pub const fuel_per_percent = Tenths(3)

// The engine has already flown the launch, so every ignition on the way down is a restart.
pub type Engine {
  pub readonly fuel: Fuel,
  pub readonly restarts_left: Restarts,
  pub readonly is_lit: Bool,
}

pub fn Engine.new(fuel: Fuel, restarts: Restarts) -> Engine {
  Engine { fuel, restarts_left: restarts, is_lit: false }
}

// Runs the engine for one tick, and returns the fuel that it burned.
pub fn Engine.run(edit self, throttle: Throttle) -> Fuel {
  claim result <= old @fuel and @fuel == old @fuel - result
  claim @is_lit == (result > 0)
  claim @restarts_left == old @restarts_left - (if @is_lit and not old @is_lit { 1 } else { 0 })

  // It refuses only for want of fuel or of a restart.
  claim @is_lit == (throttle > 0 and old @fuel > 0 and (old @is_lit or old @restarts_left > 0))

  can_light = @is_lit or @restarts_left > 0
  burned = if can_light { min(throttle * fuel_per_percent, @fuel) } else { 0 }
  if burned > 0 and not @is_lit { @restarts_left -= 1 }
  @is_lit = burned > 0
  @fuel -= burned
  burned
}
