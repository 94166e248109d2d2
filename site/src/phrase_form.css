/* This has a stave's height even when it's empty, so that the form doesn't jump at each key. */
.preview {
  display: grid; align-items: center; min-height: 8.25rem; padding: .5rem .75rem;
  border-radius: var(--radius); background: var(--muted);
}

fieldset .row { gap: .5rem 1.25rem }
