h2 { outline: none; scroll-margin: 3rem }

/* A table with checkboxes would keep its columns' width as cards, and push the buttons out of sight. */
@media (width <= 48rem) {
  .waiting-list :global(table) { min-width: 0 }
  .waiting-list :global(thead th:has(input)) { display: flex; align-items: center; gap: 0.8rem; width: auto; padding-left: 0 }
  .waiting-list :global(thead th:has(input))::after { content: "All" }
}
