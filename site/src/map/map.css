.sea {
  position: relative;
  min-height: 0;
  overflow: hidden;
  background: var(--sea);
}

#map { overflow: visible; user-select: none; }

.banner {
  position: absolute;
  top: 0.6rem;
  left: 50%;
  display: flex;
  align-items: center;
  gap: 0.7rem;
  width: max-content;
  max-width: calc(100% - 1rem);
  margin: 0;
  padding: 0.3rem 0.35rem 0.3rem 0.8rem;
  translate: -50% 0;
  border-radius: var(--radius);
  background: var(--popover);
  box-shadow: 0 2px 10px #0005;
  font-weight: 600;
}
