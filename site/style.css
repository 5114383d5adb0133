@import "stet/look";

@palette { color: #ffc94d; gray: cool }

main { height: 100dvh; display: grid }

.map { position: relative; overflow: hidden; min-height: 0; background: #1b1f3b }
.map canvas { position: absolute; inset: 0; width: 100%; height: 100% }
