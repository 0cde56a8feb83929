/* Its smaller sizes are in style.css, with the rest of the layouts for small windows. */
.rack {
  --storey: min(1.5rem, 7.5rem / var(--tallest));
  display: flex;
  justify-content: space-evenly;
  margin: 0;
  padding: 1rem 0.25rem 0;
  list-style: none;
  border-radius: 12px;
  background:
    linear-gradient(#5f7847, #5f7847) bottom / 100% 1.6rem no-repeat,
    linear-gradient(light-dark(#a9c4d3, #2c3c4a), light-dark(#f0e2c8, #5b4d42) 85%);
}

li { flex: 0 1 2.9rem; min-width: 0 }

button {
  display: grid;
  grid-template-rows: calc(var(--tallest) * var(--storey)) 1.6rem 1.6rem;
  place-items: end center;
  gap: 0;
  justify-content: center;
  width: 100%;
  height: auto;
  padding: 0;
}

button[aria-pressed="true"] { background: rgb(242 194 48 / 0.55); box-shadow: inset 0 0 0 2px #39414d }

/* A shaft has a band for each square of its height. */
.shaft {
  grid-area: 1 / 1;
  width: 1.5rem;
  height: calc(var(--height) * var(--storey));
  background:
    linear-gradient(90deg, rgb(255 255 255 / 0.2) 20%, rgb(0 0 0 / 0.22) 80%),
    linear-gradient(#4a2a20 0.3rem, transparent 0),
    repeating-linear-gradient(#b9553a 0 calc(var(--storey) * 0.9), #e9c9a5 0 var(--storey));
  clip-path: polygon(12% 0, 88% 0, 88% 0.3rem, 78% 0.3rem, 100% 100%, 0 100%, 22% 0.3rem, 12% 0.3rem);
  transition: opacity 0.3s;
}

.down .shaft { opacity: 0.16 }

.count {
  z-index: 0;
  grid-area: 1 / 1;
  min-width: 1.7rem;
  margin-bottom: 0.2rem;
  border: 1px solid #39414d;
  border-radius: 1rem;
  background: #fffaf0;
  color: #39414d;
  font-size: 0.85rem;
  font-weight: 700;
  line-height: 1.2rem;
  text-align: center;
}

.count.zero { border-color: white; border-radius: 3px; background: #c62828; color: white; outline: 2px solid #c62828 }

b {
  width: 2rem;
  border-radius: 4px 4px 0 0;
  background: var(--paint);
  color: white;
  font-size: 1.05rem;
  line-height: 1.6rem;
  text-align: center;
}

small {
  display: flex;
  align-items: center;
  align-self: center;
  color: white;
  font-size: 0.75rem;
  font-weight: 600;
}

small :global(svg) { width: 0.7rem; height: 0.7rem }
