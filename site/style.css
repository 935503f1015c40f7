@import "stet/look";

@palette { color: #8fdcff }

:root { color-scheme: dark }

main { display: grid; height: 100dvh; overflow: hidden }

.stage { position: relative; min-height: 0 }

canvas { position: absolute; inset: 0; width: 100%; height: 100% }
