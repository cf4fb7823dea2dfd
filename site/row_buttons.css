/* Keeps the buttons on each row of the waiting list and the draft in sight, at any width and with any
   browser font. Up to a window of 48rem, extra/data_table draws the rows as cards. Above that they're
   a table, which gives way in three steps as its sheet gets narrower: the columns lose their set
   widths, the waiting list's buttons are stacked, and then the other columns scroll.

   The set widths are in pixels, whatever the font, so the steps go by the room inside the sheet and
   not by the window. With the usual 16px font, padding and borders take 82px of the window.

   1070px  is the least room in which the set widths are kept, which is that of a 72rem window. It has
           to hold the waiting list, the wider table, which needs 1021px: 565 for the set widths in
           wagon_rows.stet, 180 for the buttons, 120 for each of the two columns that have none, and
           2.25rem for the checkbox.
   67rem   is 1070px in the usual font, so that a larger font gives way sooner.
   846px   is the room in a 58rem window, which is where style.css goes to one column. It was chosen
           to match that, and isn't a sum of the columns.

   If you add a column or widen one, add its width to 1070px, and make 67rem a sixteenth of that. Both
   appear twice, since a query can't use a variable. Raise 846px by the column's longest word. Then
   bring test/support/widths.txt up to date, and run `stet test --scripts`. */

.row-buttons { display: flex; justify-content: end; gap: 0.4rem }

/* A table with checkboxes would keep its columns' width as cards. */
@media (width <= 48rem) {
  .waiting-list table { min-width: 0 }
  .waiting-list thead th:has(input) { display: flex; align-items: center; gap: 0.8rem; width: auto; padding-left: 0 }
  .waiting-list thead th:has(input)::after { content: "All" }
}

@media (width > 48rem) {
  .draft, .waiting-list { container-type: inline-size }

  @container (width < max(1070px, 67rem)) {
    :is(.draft, .waiting-list) table { table-layout: auto; min-width: 0 }
    :is(.draft, .waiting-list) :is(th, td) { width: auto; min-width: 0; max-width: none; padding-inline: 0.35rem }
    :is(.draft, .waiting-list) td:not([data-label="Weight"]) { white-space: normal }
  }

  /* A large font or a touch screen can make the two buttons wider than their set column. */
  @container (width >= max(1070px, 67rem)) {
    .row-buttons { flex-wrap: wrap }
  }

  @container (width < 846px) {
    .waiting-list .row-buttons { flex-wrap: wrap; padding-block: 0.3rem }
  }

  /* If even that doesn't fit, the other columns scroll under the buttons. */
  :is(.draft, .waiting-list) td[data-label="Actions"] { position: sticky; right: 0; background: var(--sheet) }
}
