/* It's unseen, and wide enough for a finger that comes down a little to one side. */
.shield { position: fixed; z-index: 100; width: 96px; height: 96px; translate: -50% -50% }
