@import "stet/look";

@palette { color: #ffb347; gray: cool }

:root {
  --font-size: 0.875rem;
  --spacing: 3.5px;
  --landed: #5eeaa0;
  --lost: #ff7a7a;
  --night: #0a0f1d;
  --panel: #141b2e;
  --rule: #252f49;
}

body { background: var(--night) }

.app { display: grid; grid-template: "stage" minmax(0, 1fr); height: 100dvh }
