.tones { display: grid; grid-template-columns: repeat(auto-fill, minmax(4.5rem, 1fr)); gap: .25rem; width: 100% }
.tones label {
  display: flex; gap: .25rem; padding: .375rem; border: 1px solid var(--border);
  border-radius: var(--radius); font-size: .8125rem; white-space: nowrap; color: var(--muted-foreground);
}
.tones label:has(:checked) { color: inherit; background: color-mix(in oklab, var(--primary) 10%, transparent) }
.tones .quarter:has(:checked) { background: color-mix(in oklab, var(--quarter-tone) 22%, transparent) }

.players { --gap: .375rem }
