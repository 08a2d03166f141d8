import ./sky/sky { Sky }

view Page() {
  <main class="app dark">
    <section class="stage"><Sky/></section>
  </main>
}
