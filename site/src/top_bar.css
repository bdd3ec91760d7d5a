header { display: flex; align-items: center; gap: 6px; padding: 8px 14px; border-bottom: 3px solid var(--bus-yellow) }
h1 { margin: 0 6px 0 2px; font-size: 17px; white-space: nowrap }
.title { flex: 1; overflow: hidden; padding: 3px; margin-block: -3px; white-space: nowrap }

@media (max-width: 640px) {
  header { gap: 0; padding-inline: 8px }
  h1 { flex: 1; font-size: 13px; line-height: 1.15; white-space: normal }
  .title { display: none }
}

/* A finger's buttons are larger, and would push Printout off a small phone. */
@media (max-width: 420px) and (pointer: coarse) {
  header img { display: none }
}
