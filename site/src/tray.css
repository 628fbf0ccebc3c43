.tray { display: grid; grid-template-rows: auto 1fr auto; gap: 0.6rem }
h2 { text-align: center }
.won h2 { color: var(--through) }
footer { display: flex; flex-wrap: wrap; align-items: center; justify-content: end; gap: 0.5rem }
#used { flex: 1 }

.felt {
  --die: #d2412f;
  --die-ink: white;
  --die-text: 19px;
  display: flex;
  flex-wrap: wrap;
  place-content: center;
  gap: 0.4rem 1rem;
  padding: 0.8rem;
  border-radius: 10px;
  background: #26404e;
  color: white;
  transition: background 0.4s;
}
.won .felt { --die: var(--gold); --die-ink: #3d2c12; background: #175c49 }

figure { width: clamp(3rem, 14vw, 4.4rem); margin: 0 }
figcaption { margin: 0.2rem 0 0; color: #ffffffc0; font-size: 0.8rem; text-align: center }
#total { min-width: 2.1em }
#start, #total { font: 700 3rem/clamp(3rem, 14vw, 4.4rem) var(--font-heading) }

.tumbling .face { animation: tumble 0.5s linear infinite }
@keyframes tumble {
  50% { translate: 0 -0.9rem }
  to { rotate: 1turn }
}
