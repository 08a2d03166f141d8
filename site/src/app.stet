import widgets/toasts
import ./editor { Editor }
import ./stage { Stage }

view Page() {
  <main class="app dark">
    <Stage/>
    <Editor/>
    <toasts.ToastList/>
  </main>
}
