@import "stet/look";

@palette { color: #ffb347; gray: cool }

:root {
  --font-size: 0.875rem;
  --spacing: 3.5px;
  --landed: #5eeaa0;
  --lost: #ff7a7a;
  --night: #0a0f1d;
  --panel: #141b2e;
  --rule: #252f49;
}

body { background: var(--night) }

h2 { margin: 0; font-size: 1rem }
.good { color: var(--landed) }
.bad { color: var(--lost) }

/* The page is always dark, and its grays are the blues of its sky. */
.app {
  --background: var(--night);
  --card: var(--panel);
  --popover: var(--panel);
  --muted: #1d263e;
  --secondary: #1d263e;
  --accent: #232d49;
  --border: var(--rule);
  --input: #6b789e;
  --muted-foreground: #a3aec7;

  display: grid;
  grid-template: auto minmax(0, 1fr) / minmax(0, 1fr);
  height: 100dvh;
  background: var(--night);
}

.mission {
  display: grid;
  grid-template: "editor stage debrief" minmax(0, 1fr) "editor map debrief" auto / 22.5rem minmax(0, 1fr) 23rem;
  margin: 0;
  padding: 0;
}

/* A link that couldn't be copied is shown in full. */
.toast { overflow-wrap: anywhere }

/* A narrower window scrolls, with the sky at the top. */
@media (width < 74rem) {
  .app { display: block; height: auto }
  .mission {
    grid-template: "stage stage" clamp(20rem, 58svh, 40rem) "map map" auto "editor debrief" auto / minmax(0, 1fr) minmax(0, 1fr);
  }
}

/* On a phone, an open debrief comes straight below the sky, so that a tap on a splash shows it. */
@media (width < 45rem) {
  .mission { grid-template: "stage" clamp(20rem, 56svh, 32rem) "map" "editor" "debrief" / minmax(0, 1fr) }
  .mission:has(.verdict) { grid-template-areas: "stage" "debrief" "map" "editor" }
}
