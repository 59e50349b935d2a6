@import "stet/look";

@palette { color: #0d7f86 }

main {
  position: relative;
  display: grid;
  grid-template: minmax(0, 1fr) auto / minmax(0, 1fr);
  height: 100dvh;
}

canvas {
  width: 100%;
  height: 100%;
}
