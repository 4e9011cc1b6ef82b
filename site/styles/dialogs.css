/* The dialogs. */
dialog h2 { font-size: 1.5rem; }
dialog p { margin: 0; }

dialog.editor { width: min(52rem, 100vw - 1.5rem); max-width: none; }
.editor form { display: grid; grid-template-columns: minmax(0, 1fr); gap: 12px; max-width: none; }
.editor .stack { --gap: 8px; }
.editor footer .ghost { margin-right: auto; }

/* Toasts stay above a dialog, and in their usual corner they would cover its buttons. */
:root:has(dialog.editor) .toasts { --toasts-inset: 1rem 1rem auto auto; }

.editor textarea {
  field-sizing: fixed;
  width: 100%;
  height: 9.5rem;
  font-family: ui-monospace, monospace;
  text-overflow: clip;
  white-space: pre;
}

.summary { font-weight: 600; }
.editor .warning { overflow-wrap: anywhere; }
.editor .preview { max-height: 12rem; }
.preview th, .preview td { overflow-wrap: anywhere; white-space: normal; }
.preview th { padding-block: 4px; line-height: 1.25; }

/* Headings that stayed in view would cover every line. */
.preview.tall-headings th { position: static; }

dialog.portrait { width: min(30rem, 100vw - 1.5rem); overflow-wrap: anywhere; }
.portrait .stack { --gap: 10px; }
.portrait header { display: flex; align-items: start; justify-content: space-between; }
.portrait hgroup p { margin-top: 6px; }
.portrait .chip { margin-right: 4px; }
.portrait h3 { margin-top: 8px; font-size: 1.1rem; }
.portrait .neighbors { max-height: min(20rem, 42vh); }
.neighbors table { width: 100%; min-width: 0; table-layout: auto; }
.neighbors td:first-child { min-width: 4.5em; overflow-wrap: anywhere; white-space: normal; }

/* Four columns only fit a phone if each is as narrow as its words allow. */
.crowded :is(th, td) { overflow-wrap: normal; white-space: normal; }
.crowded :is(th, td):not(:first-child) { padding-left: 0; }
.crowded :is(th, td):not(:last-child) { padding-right: 6px; }
.suggestions { margin: 0; padding: 0; list-style: none; }
.suggestions li { display: flex; gap: 12px; align-items: baseline; justify-content: space-between; }
.suggestions small { flex: none; color: var(--muted-foreground); }
.guessed li { flex-direction: column; gap: 0; margin-block: 4px; }
