.study:not(.sr-only) {
  display: flex;
  align-items: center;
  min-height: 2.5rem;
  padding-inline: 0.6rem 0.2rem;
  border-radius: 8px;
  background: color-mix(in srgb, var(--pencil) 24%, var(--paper));
}

p { flex: 1; font-size: 0.875rem; line-height: 1.2 }
small { color: var(--muted-foreground); white-space: nowrap }
