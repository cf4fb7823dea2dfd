h2 { outline: none; scroll-margin: 3rem }

.offer { display: flex; flex-wrap: wrap; align-items: center; gap: 0.6rem 1rem; padding: 0.7rem 0.9rem; border-left: 4px solid var(--caution-amber); border-radius: 8px; background: var(--paper) }
.offer > div { flex: 1 1 14rem }
.offer button { border: 1px solid var(--border); background: var(--sheet) }

/* A table with checkboxes would keep its columns' width as cards, and push the buttons out of sight. */
@media (width <= 48rem) {
  .waiting-list :global(table) { min-width: 0 }
  .waiting-list :global(thead th:has(input)) { display: flex; align-items: center; gap: 0.8rem; width: auto; padding-left: 0 }
  .waiting-list :global(thead th:has(input))::after { content: "All" }
}
