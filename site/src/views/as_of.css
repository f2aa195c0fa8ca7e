.as-of { display: flex; flex-wrap: wrap; gap: .3rem 1rem; align-items: center; padding: .5rem var(--margin); border-bottom: 1px solid var(--border); background: var(--card) }
p { min-width: 6rem; color: var(--muted-foreground); font-size: .9rem; white-space: nowrap }
b { color: var(--foreground); font: 700 1.05rem var(--font-code) }

/* The track is the sky, from dusk through to morning. */
input { --sky: linear-gradient(90deg, #c9707a, #3a3470 16%, #191c3d 35% 52%, #5a4788 64%, #f0a071 75%, #9fd0f5); flex: 1 1 8rem; width: auto; height: 1.5rem; padding: 0; appearance: none; background: none; cursor: grab }
input::-webkit-slider-runnable-track { height: .6rem; border-radius: .3rem; background: var(--sky) }
input::-moz-range-track { height: .6rem; border-radius: .3rem; background: var(--sky) }
input::-webkit-slider-thumb { width: 1.2rem; height: 1.2rem; margin-top: -.3rem; border: 2px solid #fff; border-radius: 50%; appearance: none; background: #f7c66b; box-shadow: 0 1px 4px #0007 }
input::-moz-range-thumb { width: 1rem; height: 1rem; border: 2px solid #fff; border-radius: 50%; background: #f7c66b; box-shadow: 0 1px 4px #0007 }

@media print { .as-of { display: none } }
