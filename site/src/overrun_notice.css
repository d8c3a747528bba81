.announcer { position: fixed; z-index: 4; }

.room { position: fixed; display: flex; align-items: start; justify-content: center; padding: 8px; pointer-events: none; }

.notice {
  display: flex;
  gap: 4px;
  max-height: 100%;
  padding: 6px 6px 6px 12px;
  border: 1px solid var(--gold);
  border-radius: var(--radius);
  background: var(--raised);
  pointer-events: auto;
}

/* A reversed column stays scrolled to its end, where the newest overrun is. */
.scroller { display: flex; flex-direction: column-reverse; overflow-y: auto; }

ul { margin: auto 0; padding: 0; list-style: none; }
li { margin: 0; padding: 2px 0; line-height: 1.3; }
button { flex: none; align-self: start; }
