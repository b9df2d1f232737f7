.vat { position: relative; display: block; width: 100%; aspect-ratio: 3 / 4 }

.dye {
  display: flex;
  flex-direction: column-reverse;
  height: 100%;
  overflow: hidden;
  border-radius: 3px 3px 28% 28% / 3px 3px 21% 21%;
  outline: 2px solid color-mix(in srgb, var(--shade) 60%, var(--muted-foreground));
  outline-offset: 2px;
  background: color-mix(in srgb, var(--shade) 14%, var(--card));
  clip-path: inset(0 -6px -6px); /* This takes the lid off. */
}

.layer { flex: none; background: var(--shade) }
.layer.lined:not(:last-child) { box-shadow: inset 0 1px light-dark(#fffc, #fff6) }

.layer.compromise {
  background: repeating-linear-gradient(135deg, #0001 0 4px, #fff8 4px 7px), var(--shade);
}

.layer.awaited { opacity: 0.3 }

.line {
  position: absolute;
  inset-inline: -10px;
  border-top: 2px dashed var(--foreground);
  background: var(--card);
}

.legend { --shade: #8c8078; display: flex; flex-wrap: wrap; gap: 0.25rem 1.25rem }
.legend span { display: flex; gap: 0.4rem; align-items: center }
.legend i { position: static; width: 1.25rem }
.legend .layer { height: 0.85rem; border-radius: 2px }

.weight { color: var(--muted-foreground) }
.weight strong { color: var(--foreground); font: 500 1.75rem / 1.1 var(--font-heading) }
