.plot { padding: 22px 10px 44px 42px }
svg { display: block; width: 100%; height: var(--plot-height, 270px); overflow: visible }
.grid { stroke: var(--rule) }
