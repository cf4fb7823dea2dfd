aside { display: flex; flex-direction: column; justify-content: space-between; gap: 0.3rem }

button {
  display: flex;
  align-items: center;
  justify-content: start;
  gap: 0.9rem;
  width: auto;
  margin-inline: -0.5rem;
  padding: 0.5rem;
  border-radius: 10px;
  text-align: left;
}

button:hover { background: var(--paper) }
button:hover .picture { translate: -3px 0 }
.picture { flex: none; width: 58px; transition: translate 0.2s }
small { display: block; color: var(--muted-foreground) }
