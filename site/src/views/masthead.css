.masthead { grid-column: 1 / -1; display: flex; flex-wrap: wrap; align-items: center; gap: 8px; padding: 8px 16px; background: #12303f; color: #f4eedd }
h1 { flex: 1; display: flex; align-items: center; gap: 10px; margin: 0; font-size: 22px; font-weight: normal; white-space: nowrap }
h1 :global(svg) { color: var(--brass) }
.choices, label { display: flex; align-items: center; gap: 8px; min-width: 0 }
label, button { flex: none }
input { width: 4.4em }
select { width: auto; min-width: 0 }

@media (max-width: 860px) {
  .masthead { padding-inline: 10px }
  h1 { font-size: 19px }
  .choices { order: 1; width: 100% }
}
