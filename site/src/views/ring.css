/* The rings are wide and thin, to go around a small patch and not over it. */
.ring { position: absolute; width: 25px; height: 25px; border-radius: 50%; box-shadow: 0 0 0 1px var(--space); translate: -50% 50%; pointer-events: none }
.found { border: 1px solid white }
.shown, .picked { border: 2px solid var(--craft) }

/* This one is wider, so that both show when they're on the same trip. */
.shown { width: 31px; height: 31px }
