section, article { display: grid; gap: 6px }
p, h4 { margin: 0 }
small { color: var(--muted-foreground) }

.verdict {
  --good: light-dark(#17703f, #74d69f);
  --bad: light-dark(#ad2a1e, #ff9d91);
  --tone: var(--bad);
  padding: 12px 14px;
  border: 1px solid color-mix(in srgb, var(--tone) 35%, transparent);
  border-radius: 8px;
  background: color-mix(in srgb, var(--tone) 7%, var(--card));
  outline: none;
}

.passed { --tone: var(--good) }
.verdict h3 { color: var(--tone); font: bold 22px/1.15 var(--font-chart) }
.checks { display: grid; gap: 4px; margin: 2px 0 0; padding: 0; list-style: none }
.checks li { display: flex; gap: 8px; margin: 0 }
.checks small { display: inline-block }
.checks span { color: var(--bad) }
.checks .right { color: var(--good) }
.mistake, .caution { gap: 3px; padding: 10px 14px; border-radius: 8px }
.mistake { background: light-dark(#f8ebc4, #38301b) }
.mistake + h3 { margin-top: 8px }
details.mistake { padding-block: 0; border: 1px solid light-dark(#e6d5a0, #50452a); background: none }
details.mistake[open] { padding-bottom: 10px }
summary { margin-inline: -14px; padding: 8px 14px; border-radius: 7px; outline-offset: -2px }
summary h4 { font-weight: normal }
.caution { background: light-dark(#e3eef5, #1d3240) }
.onward { display: grid; grid-template-columns: 1fr 1fr; gap: 8px }
.onward button { width: 100% }
