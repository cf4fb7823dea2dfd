.ledger {
  display: flex;
  flex-wrap: wrap;
  align-items: center;
  gap: 0.4rem 0.5rem;
  padding: 0.4rem var(--page-margin);
  background: #191b22;
  color: #d9d5ca;
  font-size: 0.87rem;
}

ul { display: flex; flex-wrap: wrap; gap: 0.3rem 0.6rem; margin: 0 auto 0 0; padding: 0; list-style: none }
li, .siding { display: flex; align-items: center; gap: 0.4rem; margin: 0 }
.roundel { font-size: 0.7rem }
output { min-width: 7.3rem; text-align: center }
