.approval {
  display: flex; flex-wrap: wrap; align-items: center; gap: 0.5rem 0.75rem; margin-bottom: 1.25rem; padding: 0.6rem 0.9rem;
  border-radius: var(--radius); background: color-mix(in srgb, #fbc93d 20%, transparent);
}
.given { background: color-mix(in srgb, #3ed17c 20%, transparent) }
p { flex: 1 1 14rem; max-width: none; margin: 0 }
.refusal { font-weight: 600 }
