/* It has the color of the ring around picked dates. */
.mark {
  display: block;
  width: fit-content;
  padding-inline: 0.2rem;
  font-size: 0.65rem;
  font-weight: 600;
  line-height: 0.9rem;
  color: var(--space);
  white-space: nowrap;
  background: var(--craft);
  border-radius: 0.25rem;
}
