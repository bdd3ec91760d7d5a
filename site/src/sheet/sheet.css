.printout { width: 820px; max-width: calc(100vw - 24px) }
h2, h3, p { margin: 0 }
section { display: block; margin: 0 0 14px; break-inside: avoid }
section p { margin-block: 4px }
section :global(:is(td, th)) { min-width: 0; height: auto; padding-block: 3px; font-size: 13px }

/* The browser's own Print catches the sheet as it opens, so a fade would be printed half done. */
.printout { animation: none }

@media print {
  .printout { width: auto; max-width: none }
  header button { display: none }
}
