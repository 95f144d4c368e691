.keys { display: flex; height: 5.4rem; touch-action: none; user-select: none; -webkit-user-select: none; }

button {
  flex: 1;
  display: flex;
  align-items: end;
  justify-content: center;
  min-width: 0;
  padding: 0 0 0.3rem;
  border: 1px solid #111;
  border-radius: 2px 2px 7px 7px;
  background: linear-gradient(#a79f8e, #ddd4c0);
  color: #4a4334;
  font-size: 0.75rem;
}

button.black {
  flex: 0 0 8%;
  z-index: 1;
  height: 60%;
  min-height: 0;
  margin-inline: -4%;
  background: linear-gradient(#14161b, #2b2f38);
  color: #a9afba;
}

button.down { background: #e9b35f; color: #221806; }

/* A phrase keeps changing the shift, which mustn't move the keys. So where there's no room for it
   beside the title, a line is kept for it below. */
section { container-type: inline-size; }
h2 { position: relative; }
.shift { position: absolute; right: 0; bottom: 0; }

@container (width < 22.5rem) {
  h2 { padding-bottom: 1lh; }
  .shift { left: 0; }
}
