/* The map is as large as it can be while all of it shows. */
.board {
  position: relative;
  width: min(100%, var(--map-height) * var(--shape));
  margin-inline: auto;
  overflow: hidden;
  border-radius: 20px;
  box-shadow: 0 1px 2px #0002, 0 12px 32px -12px #0005;
  user-select: none;
}

svg { display: block; width: 100% }
