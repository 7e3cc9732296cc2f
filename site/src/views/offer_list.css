.tick { display: flex; align-items: center; gap: 0.6rem; margin: 0; font-weight: 400; }
.tick input { flex: none; margin: 0; }
.offered-part { display: flex; flex-wrap: wrap; align-items: center; gap: 0.1rem 0.4rem; }
.offered-part b { font-weight: 550; white-space: normal; overflow-wrap: anywhere; }

@media screen and (max-width: 48rem) {
  .tick { padding-inline-end: 0.4rem; }
}
