.stage { position: relative; border-radius: 0.9rem; overflow: hidden; box-shadow: 0 0.5rem 2rem #0007; container-type: inline-size }

.street { display: block; width: 100%; height: auto }

.pin {
  position: absolute;
  transform-origin: 0 0;
  display: grid;
  place-items: center;
  width: clamp(1.2rem, 3.3cqw, 2.4rem);
  aspect-ratio: 1;
  padding: 0;
  border-radius: 0 50% 50% 50%;
  font-size: clamp(0.7rem, 1.7cqw, 1.2rem);
  font-weight: 700;
  line-height: 1;
  color: #fff;
  background: var(--rust);
  box-shadow: 0 0 0 2px #fff;
  animation: beckon 2s infinite;
}

.pin.above { translate: 0 -100%; transform-origin: 0 100%; border-radius: 50% 50% 50% 0 }
.pin.altered { background: var(--gold); color: #3a2a0c }
.pin:hover, .pin[aria-pressed="true"] { background: var(--night); color: var(--gold); scale: 1.15; animation: none }

@keyframes beckon {
  from { box-shadow: 0 0 0 2px #fff, 0 0 0 2px #fffc }
  70%, to { box-shadow: 0 0 0 2px #fff, 0 0 0 14px #fff0 }
}

@media (prefers-reduced-motion: reduce) {
  .pin { animation: none }
}
