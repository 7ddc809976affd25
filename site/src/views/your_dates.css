/* It has the color of the ring around picked dates, and is no wider than the table's first heading. */
.your-dates {
  display: block;
  width: fit-content;
  height: auto;
  padding: 0 0.2rem;
  font-size: 0.65rem;
  font-weight: 600;
  line-height: 0.9rem;
  color: var(--space);
  background: var(--craft);
  border: 0;
  border-radius: 0.25rem;
}
