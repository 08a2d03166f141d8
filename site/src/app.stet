import widgets/toasts
import ./debrief { Debrief }
import ./editor { Editor }
import ./stage { Stage }

view Page() {
  <main class="app dark">
    <Stage/>
    <Editor/>
    <Debrief/>
    <toasts.ToastList/>
  </main>
}
