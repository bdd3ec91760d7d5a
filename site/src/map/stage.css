svg {
  --part-cursor: move;
  display: block;
  width: 100%;
  height: 100%;
  background: var(--lawn);
  touch-action: none;
  user-select: none;
  outline-color: var(--handle);
  outline-offset: -2px;
}

.drawing { --part-cursor: crosshair; cursor: crosshair }
