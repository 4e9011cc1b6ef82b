/* The baskets' tags. Their marks are in cards.css.
   `TagStyle` in fitting.stet repeats the font sizes, the side padding and the lines for each title,
   and `mark_width` allows for a mark. Change them together. */
.tag {
  position: absolute;
  width: max-content;
  margin: 0;
  padding: 7px 8px 6px;
  border-radius: 4px;
  background: #fffaea;
  box-shadow: 0 2px 4px #0004;
  color: var(--ink);
  --loved: #c2306b;
  --liked: #3c8133;
  --disliked: #b5452c;
  font: 600 15px/1.25 var(--font-heading);
  list-style: none;
  /* One that's too tall for the lawn moves up its basket. */
  translate: -50% min(0px, 80px - 100%);
  rotate: -1.5deg;
}

.tag:nth-of-type(even) { rotate: 1.2deg; }
.tag li { margin: 0; overflow: hidden; text-overflow: ellipsis; white-space: nowrap; }

/* A narrow tag lets each title wrap once, and is set tight so that all three still fit. */
.tag.narrow { padding: 3px 2px; font-size: 10px; line-height: 1.2; text-align: center; }
.tag.narrow li { display: -webkit-box; -webkit-box-orient: vertical; -webkit-line-clamp: 2; white-space: normal; }
.tag.narrow li::before { margin-right: 0.1em; }

/* Its last letter may be what tells it from another, so it wraps if its letters are wide. */
.tag li.shortened { display: block; overflow-wrap: anywhere; white-space: normal; }

@media (prefers-reduced-motion: no-preference) {
  .tag { animation: appear 0.4s; }
}
