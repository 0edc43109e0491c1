.stage {
  display: grid;
  overflow: hidden;
  border-radius: 14px;
  box-shadow: 0 10px 40px #0007;
}

svg {
  grid-area: 1 / 1;
  width: 100%;
  will-change: transform;
}
