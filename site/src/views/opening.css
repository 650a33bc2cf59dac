.opening {
  display: grid;
  grid-template-columns: minmax(19rem, 5fr) 11fr;
  gap: 2.5rem;
  align-items: center;
  padding-top: 2rem;
}

section { display: grid; gap: 1rem; justify-items: start; font-size: 1rem; }
h2 { margin-top: -0.6rem; font-size: clamp(2rem, 3.6vw, 3rem); line-height: 1.02; }
ol { margin: 0; padding-left: 1.3rem; list-style: decimal; }
li + li { margin-top: 0.3rem; }
button { min-height: 3rem; padding-inline: 1.6rem; font-size: 1.05rem; }

.rumor {
  --portrait: 3.5rem;
  display: flex;
  align-items: center;
  gap: 0.8rem;
  font-family: var(--font-heading);
  font-size: 1.15rem;
  line-height: 1.25;
}

@media (max-width: 900px) {
  .opening { display: flex; flex-direction: column-reverse; align-items: stretch; gap: 1.2rem; padding-top: 0.6rem; }
  ol { order: 1; }
}
