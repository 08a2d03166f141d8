// The panel that shows how the whole fleet fares at each value of one setting.
import icons { Icon }
import ./colors
import ./explorer
import ./map_table { Key, MapTable }
import ./rules/setting { Setting, Step }
import ./rules/survey { Order, Survey }
import ./wording

pub view FleetMap() {
  survey = explorer.open_survey else return
  maneuver = survey.card().maneuver

  <section class="map" id="map" aria-label="Map" tabindex="-1">
    <header>
      <h2 style.color={colors.of_maneuver(maneuver)}>"{survey.position + 1}. {maneuver.label}"</h2>
      <Choices survey={survey}/>
      <button class="icon ghost small" aria-label="Close the map" on.click={close(survey)}>
        <Icon name={icons.x}/>
      </button>
    </header>
    <p class="summary" role="status" class.muted={explorer.found is none}>
      if explorer.found is some(found) {
        {wording.summary(survey, found.summary)}
      } else {
        "Working it out…"
      }
    </p>
    <MapTable key={explorer.card_id} survey={survey}/>
    <Key/>
  </section>
}

// The focus goes back to the button that opened the map.
fn close(survey: Survey) {
  explorer.close()
  Window.focus_match(".explore", survey.position)
}

view Choices(survey: Survey) {
  <div class="choices">
    <select aria-label="Setting" value={survey.setting} on.change={explorer.set_setting(value)}>
      for setting in Setting.all {
        if setting.label(survey.card().maneuver) is some(label) {
          <option value={setting.name}>{label}</option>
        }
      }
    </select>
    if survey.setting != :aim {
      <div class="choice">
        "step"
        <div class="segmented" role="group" aria-label="Step">
          for step in Step.all {
            <button
              class="small"
              aria-label="Step {step.size}"
              aria-pressed={step == survey.step}
              on.click={explorer.set_step(step)}
            >
              "{step.size}"
            </button>
          }
        </div>
      </div>
    }
    <select
      aria-label="Order of the boosters"
      value={explorer.order}
      on.change={explorer.set_order(value)}
    >
      for order in Order.all { <option value={order.name}>"by {order.name}"</option> }
    </select>
  </div>
}
