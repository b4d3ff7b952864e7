.sea {
  position: relative;
  min-height: 0;
  overflow: hidden;
  background: var(--sea);
}

#map { overflow: visible; user-select: none; }
