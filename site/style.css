@import "stet/look";

@palette { color: #ffb347; gray: cool }

.stage { position: relative; height: 100dvh }
.stage canvas { position: absolute; inset: 0; width: 100%; height: 100% }
