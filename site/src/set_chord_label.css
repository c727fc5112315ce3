.set-chord {
  display: block; width: fit-content; max-width: 100%; margin-inline: auto; padding: 1px 2px;
  border: 1px solid; border-radius: 4px; color: light-dark(var(--primary), #f0a8cb);
  font: 600 .75rem/1.25 var(--font-sans); text-align: center;
}

/* Where a beat is narrow, the name wraps, but only between its parts. */
span { display: inline-block; white-space: nowrap }
