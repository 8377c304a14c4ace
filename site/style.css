@import "stet/look";

/* Blue ink on warm paper. The build works out the other colors from this one. */
@palette { color: #2f4b9e; gray: warm }

:root {
  --font-size: 15px;
  --font-heading: "Iowan Old Style", "Palatino Linotype", Charter, Georgia, serif;
}

.shell > main { max-width: 62rem; overflow-wrap: break-word }
h1 { font-size: 2rem }
h2 { font: 700 1.45rem / 1.25 var(--font-heading) }
:is(div, li, article) > p { margin-block: 0 }
:is(div, li, article):not(.row, .stack) > p + p { margin-top: 0.15rem }

.shell > main:has(.long-form) { max-width: 46rem }
.long-form { max-width: none }
.short-form { max-width: 28rem }

.sign-in { width: 100%; max-width: 24rem; margin-inline: auto }
.signed-out { visibility: hidden }
.sign-in-again { width: 26rem; border: 0; background: none; box-shadow: none }
.sign-in-again[open] { display: grid; gap: 1rem }
.sign-in-again > .row { order: -1 }
.sign-in-again::backdrop { background: var(--background) }
fieldset[name=code] { display: contents }

/* Clear and Join float at the foot of a list of piles, and a suggestion's Join scrolls along its
   right edge. So messages there go at the top left, and stop short of that edge. */
.toasts.above-piles { --toasts-inset: 4rem auto auto 1rem; max-width: calc(100vw - 9.5rem) }

.back { display: inline-flex; align-items: center; gap: 0.25rem; text-decoration: none }
.prompt { font-size: 1.1rem; font-weight: 600 }
.comment { font-style: italic; overflow-wrap: anywhere }
.eyebrow { font-size: 0.85rem; font-weight: 400; color: var(--muted-foreground) }

/* A question keeps its lines and spaces. In a list of unsent answers, it's each one's label. */
.prompt, .tally p, .draft dt { white-space: pre-wrap; overflow-wrap: anywhere }

/* Whatever a student has written is in blue ink. */
.written { font: 1.25rem / 1.35 var(--font-heading); color: var(--primary-text); overflow-wrap: anywhere }

/* These color whatever shows a mark. See credit.stet. */
.credit-unmarked { --credit: var(--muted-foreground); --credit-soft: var(--card) }
.credit-full { --credit: var(--success); --credit-soft: var(--success-soft) }
.credit-partial { --credit: var(--warning); --credit-soft: var(--warning-soft) }
.credit-zero { --credit: var(--destructive); --credit-soft: var(--destructive-soft) }
