@import "stet/look";

@palette { color: #ffb347; gray: cool }

:root {
  --font-size: 0.875rem;
  --spacing: 3.5px;
  --landed: #5eeaa0;
  --lost: #ff7a7a;
  --night: #0a0f1d;
  --panel: #141b2e;
  --rule: #252f49;
}

body { background: var(--night) }

h2 { margin: 0; font-size: 1rem }

.app {
  --background: var(--night);
  --card: var(--panel);
  --popover: var(--panel);
  --muted: #1d263e;
  --secondary: #1d263e;
  --accent: #232d49;
  --border: var(--rule);
  --input: #566285;
  --muted-foreground: #a3aec7;

  display: grid;
  grid-template: "editor stage" minmax(0, 1fr) / 23.5rem minmax(0, 1fr);
  height: 100dvh;
  background: var(--night);
}
