.waybill { padding-block: 1.1rem }
header { display: flex; align-items: center; gap: 0.2rem }
.renumber { margin-right: auto; color: var(--muted-foreground) }
.renumber :global(svg) { width: 0.85rem }

.portrait {
  display: grid;
  justify-content: center;
  margin-bottom: 0.5rem;
  padding-top: 1.9rem;
  border-bottom: 3px solid #8b919c;
  overflow: hidden;
}

.portrait > div { position: relative; animation: roll-in 0.7s ease-out }

@keyframes roll-in { from { translate: 16rem 0 } }

ul { margin: 0; padding: 0; list-style: none }

li {
  display: flex;
  align-items: center;
  justify-content: space-between;
  min-height: 1.9rem;
  margin: 0;
  border-bottom: 1px dashed var(--border);
  color: var(--muted-foreground);
}

.follow-up { padding-left: 1rem }
.current { color: var(--primary-text); font-weight: 700 }
li button { display: flex; align-items: center; gap: 0.5rem; width: auto; color: var(--foreground); font-weight: 600 }
li button :global(svg) { width: 0.85rem; color: var(--muted-foreground) }
li button:hover { text-decoration: underline }
