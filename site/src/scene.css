.scene { display: flex; flex-direction: column; padding: 0; overflow: hidden }
.sky { position: relative; flex: 1; min-height: clamp(14rem, 100dvh - 31.5rem, min(24rem, 30vw)); overflow: hidden }
.dawn { background: linear-gradient(#a9cfe0, #fbe0bd 80%) }
.noon { background: linear-gradient(#86c1e3, #dff0f0 80%) }
.evening { background: linear-gradient(#9db5d8, #fbcd8d 80%) }
.dusk { background: linear-gradient(#4d5690, #c987a0 55%, #f9b878 85%) }
svg { position: absolute; inset: 0; width: 100%; height: 100%; overflow: visible }

#remark {
  display: grid;
  place-items: center;
  height: 3.4rem;
  padding-inline: 1rem;
  font: italic 1.1rem/1.2 var(--font-heading);
  text-align: center;
  text-wrap: balance;
}

/* The remark keeps its height, so its longest words need a smaller type where it's narrow. */
@media (max-width: 899px) {
  #remark { font-size: 0.9rem }
}

@media (max-width: 760px) {
  .sky { min-height: 9.5rem }
  #remark { height: 2.8rem; font-size: 0.95rem }
}

@media (max-width: 339px) {
  #remark { font-size: 0.85rem }
}
