.bench { display: grid; gap: 0.6rem; grid-column: 1 / -1 }
header, footer { display: flex; flex-wrap: wrap; align-items: center; gap: 0.5rem 0.8rem }

.strands {
  display: flex;
  flex-wrap: wrap;
  align-content: center;
  gap: 0.7rem 1.4rem;
  min-height: 8.6rem;
  padding: 1.1rem 1.2rem;
  border-radius: 10px;
  outline: 1.5px dashed #ffffff30;
  outline-offset: -6px;
  background: repeating-linear-gradient(45deg, #ffffff06 0 2px, transparent 2px 5px), #26404e;
}

#cost { flex: 1 1 16rem }

@media (max-width: 760px) {
  .strands { gap: 0.25rem 0.9rem; padding: 0.8rem }
}
