import widgets/tabs
import widgets/toasts
import widgets/tooltips
import ./debrief { Debrief }
import ./editor { Editor }
import ./fleet_map { FleetMap }
import ./keys
import ./presses
import ./stage { Stage }
import ./top_bar { TopBar }

view Page() {
  <main class="app dark" on.mount={presses.watch()} on.keydown={keys.press(event)}>
    <TopBar/>
    <tabs.Panel id="missions" class="mission">
      <Stage/>
      <FleetMap/>
      <Editor/>
      <Debrief/>
    </tabs.Panel>
    <toasts.ToastList/>
    <tooltips.Tooltips/>
  </main>
}
