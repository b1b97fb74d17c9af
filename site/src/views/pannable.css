.pannable {
  position: relative;
  display: grid;
  gap: 0.3rem;
  margin-left: var(--gutter);
  cursor: crosshair;
  user-select: none;
  touch-action: pan-y;
}

.cursor { position: absolute; top: 1.6rem; bottom: 0; border-left: 1px solid var(--primary); pointer-events: none; }
.cursor span {
  position: absolute;
  z-index: 1;
  top: calc(100% + 0.1rem);
  translate: -50%;
  padding: 0 0.35rem;
  border-radius: 4px;
  font-size: 0.75rem;
  white-space: nowrap;
  color: var(--primary-foreground);
  background: var(--primary);
}
