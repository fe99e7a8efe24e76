button.candlestick {
  display: grid;
  place-content: center;
  justify-items: center;
  gap: 0.2rem;
  padding: 0.5rem;
  border: 1px solid var(--brass);
  border-radius: var(--radius);
  background: radial-gradient(circle at 50% 25%, #5a3a22, var(--panel) 75%);
  color: var(--brass);
  font-size: 0.9rem;
  line-height: 1.15;
  text-align: center;

  &:disabled { border-color: var(--edge); background: var(--panel); color: var(--faded); opacity: 1 }
  &:disabled svg { filter: saturate(0.4) brightness(0.65) }
}

svg { width: auto; height: 7rem; overflow: visible }
.brass { fill: var(--brass); stroke: #5b3d14 }
.dull { fill: var(--old-brass) }
.wax { fill: var(--parchment) }
.halo { fill: #ffb84d; filter: blur(9px); opacity: 0.7 }
.flame { fill: #fff0b3; stroke: #ff9a2e; stroke-width: 1.5; transform-origin: 50px 28px }

.arm { transform-origin: 50px 108px; transition: rotate 0.25s ease-out }
button:enabled:hover .arm { rotate: 5deg }
button:enabled.pulled .arm { rotate: 36deg }

@media (prefers-reduced-motion: no-preference) {
  .flame { animation: flicker 0.45s ease-in-out infinite alternate }
}

@keyframes flicker { from { rotate: -3deg } to { rotate: 3deg; scale: 0.94 1.08 } }

@media (width <= 44rem) {
  svg { height: 100% }
  button.candlestick { order: -1; grid-template-rows: minmax(0, 5rem) auto }
  button.candlestick:disabled { display: none }
}
