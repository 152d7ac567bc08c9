@import "stet/look";

@palette { color: #6d3fd6 }

:root {
  --radius: 14px;
  --font-size: 16px;
  --font-heading: ui-rounded, "SF Pro Rounded", "Arial Rounded MT Bold", Nunito, Quicksand, system-ui, sans-serif;

  /* The cartoon's own colors, which are the same in light and dark. */
  --ink: #2b2150;
  --sun: #ffd84d;

  --outline: light-dark(var(--ink), #5d5385);
}

h1 { font-size: clamp(1.6rem, 4vw, 2.2rem); font-weight: 800 }
h2 { font-weight: 750 }
h1, h2, h3, p { overflow-wrap: anywhere }
:is(.card-words, .knowledge, .threads, .banner) :is(p, h1, h3), .card-words h2 { margin: 0 }

/* ## Parts that several screens share */

.episode-code {
  padding: 0.1em 0.5em;
  border-radius: 0.5em;
  background: color-mix(in srgb, var(--primary) 13%, transparent);
  color: var(--foreground);
  font-size: 0.78rem;
  font-weight: 700;
  white-space: nowrap;
}

.pair { display: grid; grid-template-columns: 1fr 1fr; gap: 1rem }
.short-form { max-width: 28rem }

.portrait {
  flex: none;
  width: var(--portrait, 3rem);
  height: var(--portrait, 3rem);
  border: 2px solid var(--ink);
  border-radius: 50%;
}

.source { color: var(--muted-foreground); font-size: 0.85rem; text-decoration: none }

/* A card that's a link, with a comic book's hard shadow. */
.tile {
  height: 100%;
  border: 2px solid var(--outline);
  border-radius: 1.1rem;
  background: var(--card);
  box-shadow: 0 4px 0 var(--outline);
  color: inherit;
  text-decoration: none;
  transition: translate 0.12s;
}

.tile:hover { translate: 0 -3px }

/* ## The writers' room */

.room-bar {
  display: flex;
  align-items: center;
  justify-content: space-between;
  border-bottom: 1px solid var(--border);
}

.room-bar nav { display: flex; gap: clamp(0.9rem, 4vw, 1.75rem); overflow-x: auto }

.room-bar a {
  padding-block: 0.6rem;
  border-bottom: 3px solid transparent;
  color: var(--muted-foreground);
  font-weight: 600;
  text-decoration: none;
  white-space: nowrap;
}

.room-bar a[aria-current] { border-color: var(--primary); color: var(--foreground) }

.with-portrait { --portrait: 4.5rem; column-gap: 1rem }
.mirror { --portrait: 7.5rem; display: flex; justify-content: center }
.look-choices { --column-width: 6rem; --gap: 0.75rem }

.cast {
  --portrait: 5.5rem;
  display: grid;
  grid-template-columns: repeat(auto-fill, minmax(9.5rem, 1fr));
  gap: 1.25rem 1rem;
  padding: 0;
  list-style: none;
}

.cast a {
  display: grid;
  align-content: start;
  justify-items: center;
  gap: 0.5rem;
  padding: 1rem 0.5rem;
  font-weight: 700;
  text-align: center;
  overflow-wrap: anywhere;
}

.threads { display: grid; gap: 0.75rem; padding: 0; list-style: none }
.threads > li { display: flex; align-items: start; gap: 0.25rem; padding: 1rem }

.threads > li > div {
  display: grid;
  flex: 1;
  gap: 0.25rem;
  justify-items: start;
  min-width: 0;
  margin-inline-start: 0.75rem;
}

.threads h3 { font-size: 1rem }
.threads h3 a { color: inherit; text-decoration: none }
.threads > li > div > small { display: flex; gap: 0.4rem }
.threads small svg { flex: none; margin-top: 0.15em }
.source[href]:hover, .threads h3 a:hover { text-decoration: underline }

.fact-dialog { width: 38rem }
.fact-dialog [role=combobox] { width: 100% }

/* The lists of beliefs can be any length, so they scroll behind the buttons. */
.fact-dialog { padding-bottom: 0; scroll-padding-bottom: 5rem }
.fact-dialog .form-error { margin-bottom: 1rem }

.fact-dialog footer {
  position: sticky;
  bottom: 0;
  padding-block: 1rem;
  border-top: 1px solid var(--border);
  background: var(--popover);
}

.fact-subject { --column-width: 12rem; --gap: 1rem }
.replaced ul { display: grid; gap: 0.25rem; margin: 0.5rem 0 0; padding: 0; list-style: none; overflow-wrap: anywhere }
.beliefs label { align-items: baseline; font-weight: 400 }

header .field-error { color: var(--destructive) }

.lineups {
  display: grid;
  grid-template-columns: repeat(auto-fill, minmax(min(20rem, 100%), 1fr));
  align-items: start;
  gap: 1rem;
}

.airing { display: flex; flex: 1; align-items: center; justify-content: space-between; gap: 0.5rem }
.airing > div { min-width: 0; overflow-wrap: anywhere }
.airing small { display: block }

.preview-controls { display: flex; flex-wrap: wrap; align-items: center; gap: 1rem 2rem }
.preview-controls > div { flex: 1 1 16rem }
.preview-controls input { width: 100% }
.preview-entry { width: 60rem }

/* ## The checklist */

.progress-line {
  display: flex;
  align-items: center;
  gap: 1rem;
  font-weight: 600;
  white-space: nowrap;
}

.progress-line progress {
  flex: 1;
  min-width: 0;
  height: 0.8rem;
  border-radius: 99px;
  overflow: hidden;
}

.progress-line progress::-webkit-progress-bar { height: 0.8rem }
.progress-line progress::-webkit-progress-value { height: 0.8rem }

.checklist { display: grid; gap: 0.5rem; padding: 0; list-style: none }

.checklist li {
  display: flex;
  flex-wrap: wrap;
  align-items: center;
  justify-content: end;
  gap: 0 1rem;
  padding: 0.35rem 1rem;
  border: 2px solid var(--border);
  border-radius: 1rem;
  background: var(--card);
}

.checklist li.seen {
  border-color: var(--primary);
  background: color-mix(in srgb, var(--primary) 8%, var(--card));
}

.checklist label {
  display: flex;
  flex: 1 1 18rem;
  align-items: center;
  gap: 0.9rem;
  min-height: 2.75rem;
  font-size: 1.05rem;
  cursor: pointer;
}

.checklist input { flex: none; width: 1.5rem; height: 1.5rem; margin: 0 }
.checklist .episode-code { margin-inline-end: 0.4rem }
.awaited li { border-style: dashed; background: none }

/* ## The guide */

.search-box { flex: 0 1 22rem; min-height: 3rem; border-radius: 99px }
mark { padding: 0; border-radius: 0.2em; background: var(--sun); color: var(--ink) }

.cards {
  display: grid;
  grid-template-columns: repeat(auto-fill, minmax(min(15rem, 42vw), 1fr));
  gap: 1.4rem clamp(0.75rem, 2vw, 1.25rem);
  padding: 0;
  list-style: none;
}

.cards .tile {
  display: flex;
  flex-direction: column;
  align-items: stretch;
  gap: 0;
  width: 100%;
  padding: 0;
  overflow: hidden;
}

.card-words {
  display: flex;
  flex: 1;
  flex-direction: column;
  gap: 0.35rem;
  padding: 0.85rem 1rem;
  border-top: 2px solid var(--outline);
}

.card-words h2 { font-size: 1.15rem }
.card-words small { margin-top: auto; padding-top: 0.25rem; font-size: 0.8rem }
.excerpt { font-size: 0.95rem }

.aliases {
  display: flex;
  gap: 0.4rem;
  color: var(--primary-text);
  font-size: 0.92rem;
  font-weight: 600;
}

.aliases svg { flex: none; margin-top: 0.15em }

/* The dots are a comic's halftone. Disguises tuck in behind the face that wears them. */
.stage {
  --portrait: clamp(4.25rem, 16vw, 6.5rem);
  display: flex;
  flex-wrap: wrap;
  align-items: end;
  align-content: center;
  justify-content: center;
  padding: 1rem 0.5rem;
  background-image: radial-gradient(#fff5 2px, transparent 2.5px);
  background-size: 13px 13px;
}

.stage .portrait:first-child { position: relative }

.stage .portrait + .portrait {
  --portrait: clamp(2.75rem, 11vw, 4.25rem);
  margin-inline-start: -0.5rem;
  rotate: 10deg;
}

.banner {
  display: flex;
  flex-wrap: wrap;
  border: 2px solid var(--outline);
  border-radius: 1.1rem;
  background: var(--card);
  box-shadow: 0 4px 0 var(--outline);
  overflow: hidden;
}

.banner .stage { --portrait: 8.5rem; flex: 1 1 auto; padding: 1.25rem 2rem }

.banner > :last-child {
  display: grid;
  flex: 99 1 18rem;
  align-content: center;
  gap: 0.5rem;
  padding: 1.25rem 1.75rem;
}

.knowledge { display: flex; flex-wrap: wrap; gap: 2rem; margin-top: 2rem }
.knowledge section { flex: 1 1 20rem; min-width: 0 }
.knowledge h2 { display: flex; align-items: center; gap: 0.5rem; margin-bottom: 0.75rem }
.knowledge ul { display: grid; gap: 0.6rem; padding: 0; list-style: none }

.knowledge li {
  display: flex;
  gap: 0.9rem;
  padding: 0.85rem 1rem;
  border: 2px solid var(--border);
  border-radius: 1rem;
  background: var(--card);
}

.knowledge li > div, .more-sources { display: grid; justify-items: start; gap: 0.15rem }
.more-sources button { font-size: 0.85rem }
.knowledge li p { font-size: 1.05rem }
.knowledge h3 { font-size: 0.9rem }
.knowledge h3 a { color: inherit; text-decoration: none }

.knowledge .unmasking {
  border-color: var(--sun);
  background: color-mix(in srgb, var(--sun) 16%, var(--card));
}

.crossed-out li { border-style: dashed; background: none }
.crossed-out .portrait { filter: grayscale(1); opacity: 0.7 }
s { text-decoration-color: var(--destructive); text-decoration-thickness: 2px }

/* ## Welcome and signing in */

.welcome { display: grid; gap: 0.75rem; justify-items: center; padding: 7vh 1rem 2rem }
.welcome > h1 { margin: 0 }

.welcome > p {
  max-width: 30rem;
  margin: 0 0 1rem;
  text-align: center;
  color: var(--muted-foreground);
  font-size: 1.1rem;
}

.strangers {
  --portrait: clamp(3.6rem, 16vw, 5.5rem);
  display: flex;
  align-items: center;
  justify-content: center;
  max-width: none;
  margin-bottom: 1.25rem;
}

.strangers .portrait { margin-inline: -0.25rem; rotate: -7deg }
.strangers .portrait:nth-child(even) { rotate: 7deg }
.strangers .portrait:nth-child(3) { z-index: 1; scale: 1.25; rotate: 0deg }

.refusal h1 { max-width: 36rem; color: var(--foreground); font-size: 1.5rem }

.sign-in { width: 100%; max-width: 24rem; margin-inline: auto }
.signed-out { visibility: hidden }
.sign-in-again { width: 26rem; border: 0; background: none; box-shadow: none }
.sign-in-again[open] { display: grid; gap: 1rem }
.sign-in-again > .row { order: -1 }
.sign-in-again::backdrop { background: var(--background) }
fieldset[name=code] { display: contents }
