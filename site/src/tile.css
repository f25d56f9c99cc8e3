.tile {
  display: grid;
  align-content: start;
  gap: 0 0.75rem;
  padding: 0.55rem 0.7rem;
  border: 1px solid #ffffff1c;
  border-radius: 10px;
  background: #ffffff08;
  color: var(--cream);
  line-height: 1.35;
  text-decoration: none;
}
.tile:hover { background: #ffffff14; }
.tile[aria-current] { border-color: var(--gold); }

.so-far { display: flex; flex-wrap: wrap; align-items: center; gap: 0 0.6rem; min-height: 1.2rem; }
.line { font-size: 0.85rem; font-weight: 600; white-space: nowrap; }
.ears { grid-column: 1 / -1; margin-top: 0.4rem; }

/* Stet's look exempts a current link from a high-contrast theme, which would leave this one's pale
   words on the theme's background. So it takes the theme's colors, and is marked by a thick edge. */
@media (forced-colors: active) {
  .tile[aria-current] {
    forced-color-adjust: auto;
    padding: calc(0.55rem - 3px) calc(0.7rem - 3px);
    border: 4px solid Highlight;
  }
}
