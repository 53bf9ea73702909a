.skyline { display: grid; min-height: 3rem; }

.foreseen {
  display: flex;
  flex-direction: column;
  align-items: center;
  padding-top: 1px;
  border-radius: 3px;
  color: var(--tint, var(--moonlight));
  text-align: center;
  white-space: nowrap;
}

.measure { position: relative; display: flex; gap: 3px; align-items: center; font-size: 1rem; line-height: 1.2; }
.words { font-size: 0.75rem; line-height: 1.1; }
.words span { display: block; }

.tint-sunshine { --tint: var(--gold); }
.tint-haze { --tint: var(--ember); }
.tint-rain { --tint: #84c8ff; }
.tint-snow { --tint: #fff; }
.harsh { background: #6b2836; color: var(--tint, #fff); }
.harsh.tint-thunder { background: #b5342e; }

@media (22rem <= width <= 50rem) {
  .skyline { min-height: 2rem; }
  .foreseen { flex-direction: row; gap: 0.2rem; justify-content: center; }
}
